// A site for the tests that need one with no server.
pub fn sample_site(
  owner: Str = "ann",
  time_zone: Str = "UTC",
  visitor_key: [u8; 16] = [0; 16],
) -> Site {
  Site { owner, domain: "example.com", time_zone, visitor_key }
}
