// Starts the built server with settings that are empty, which a scene would leave unset.
import exec
import ./built_server

fn main() {
  if built_server.try_start([exec.EnvVar { name: "SITE_DAY_BYTES", value: "" }]) is some(server) {
    server.stop()
    panic("the server started with an empty quota")
  }

  server = built_server.start([exec.EnvVar { name: "JOIN_CODE", value: "" }])
  _ = built_server.add_site()  // Its owner joins with no code.
  server.stop()
}
