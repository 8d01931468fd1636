// What's kept of a closed day. Each view is counted at every level of detail, so that a report
// reads one row for each thing that it has to tell apart, and no more.
import time { Date }
import ./sketch { Register }
import ./source { Source }
import ./tally { Tally }
import ./visits { CountedView, Part }

// A case's name is part of the stored keys, so don't rename one.
pub table Detail  | has_page: Bool | has_source: Bool {
  whole_day       | false          | false
  page            | true           | false
  source          | false          | true
  page_and_source | true           | true
}

pub table detail_for(needs_page: Bool, needs_source: Bool) -> Detail {
  false | false => :whole_day
  true  | false => :page
  false | true  => :source
  true  | true  => :page_and_source
}

// Which views a total counts. The parts that its detail doesn't have are "".
// traffic/stored_totals.stet turns this into the key that the total is saved under.
pub data TotalKey {
  site_id: Text,
  date: Date,
  detail: Text,
  page: Text,
  source: Text,
  channel: Text,
}

pub fn Detail.key(self, site_id: Str, date: Date, page: Str, source: Source) -> TotalKey {
  TotalKey {
    site_id,
    date,
    detail: @name,
    page: if @has_page { page } else { "" },
    source: if @has_source { source.name[..] } else { "" },
    channel: if @has_source { source.channel.name } else { "" },
  }
}

pub fn add_views(
  edit totals: Map<TotalKey, Tally>,
  site_id: Str,
  date: Date,
  visitor: u64,
  views: [CountedView],
) {
  claim every key: TotalKey {
    (totals.get(key)?.views else 0)
      == ((old totals).get(key)?.views else 0)
        + views.count(view => is_about(key, site_id, date, view))
  }

  claim every key: TotalKey {
    (totals.get(key)?.visits else 0)
      == ((old totals).get(key)?.visits else 0)
        + views.count(view => is_about(key, site_id, date, view) and view.part != :later)
  }

  claim every key: TotalKey {
    (totals.get(key)?.bounces else 0)
      == ((old totals).get(key)?.bounces else 0)
        + views.count(view => is_about(key, site_id, date, view) and view.part == :bounce)
  }

  // A total's sketch gains this visitor if one of their views is in it, and otherwise nothing.
  claim every key: TotalKey, register: Register {
    rank_in(totals.get(key), register)
      == if views.any(view => is_about(key, site_id, date, view)) {
        max(rank_in((old totals).get(key), register), sketch.rank_from(visitor, register))
      } else {
        rank_in((old totals).get(key), register)
      }
  }

  for at, view in views {
    invariant every key: TotalKey {
      (totals.get(key)?.views else 0)
        == ((old totals).get(key)?.views else 0)
          + views[..at].count(each => is_about(key, site_id, date, each))
    }

    invariant every key: TotalKey {
      (totals.get(key)?.visits else 0)
        == ((old totals).get(key)?.visits else 0)
          + views[..at].count(each => is_about(key, site_id, date, each) and each.part != :later)
    }

    invariant every key: TotalKey {
      (totals.get(key)?.bounces else 0)
        == ((old totals).get(key)?.bounces else 0)
          + views[..at].count(each => is_about(key, site_id, date, each) and each.part == :bounce)
    }

    invariant every key: TotalKey, register: Register {
      rank_in(totals.get(key), register)
        == if views[..at].any(each => is_about(key, site_id, date, each)) {
          max(rank_in((old totals).get(key), register), sketch.rank_from(visitor, register))
        } else {
          rank_in((old totals).get(key), register)
        }
    }

    add_view(edit totals, site_id, date, visitor, view)
  }
}

fn add_view(
  edit totals: Map<TotalKey, Tally>,
  site_id: Str,
  date: Date,
  visitor: u64,
  view: CountedView,
) {
  // It's counted once in each total that's about it, and in no other.
  claim every key: TotalKey {
    if is_about(key, site_id, date, view) {
      totals.get(key) is some(total)
        and has_counted(total, (old totals).get(key), visitor, view.part)
    } else {
      identical(totals.get(key), (old totals).get(key))
    }
  }

  for at, detail in Detail.all {
    invariant every other: TotalKey {
      if is_about(other, site_id, date, view) and position_of(other.detail) < at {
        totals.get(other) is some(total)
          and has_counted(total, (old totals).get(other), visitor, view.part)
      } else {
        identical(totals.get(other), (old totals).get(other))
      }
    }

    key = detail.key(site_id, date, view.page, view.source)
    prove is_about(key, site_id, date, view) and position_of(key.detail) == at
    prove every other: TotalKey {
      if is_about(other, site_id, date, view) and position_of(other.detail) == at { other == key }
    }

    totals.get_or_insert_by(key, () => Tally()).count(visitor, view.part)
  }
}

// This spells out the parts of the stored keys, which saved totals depend on.
spec fn is_about(key: TotalKey, site_id: Str, date: Date, view: CountedView) -> Bool {
  (has_no_page, has_its_page) = (key.page == "", key.page == view.page)
  has_no_source = key.source == "" and key.channel == ""
  has_its_source = key.source == view.source.name and key.channel == view.source.channel.name
  key.site_id == site_id
    and key.date == date
    and ((key.detail == "whole_day" and has_no_page and has_no_source)
      or (key.detail == "page" and has_its_page and has_no_source)
      or (key.detail == "source" and has_no_page and has_its_source)
      or (key.detail == "page_and_source" and has_its_page and has_its_source))
}

spec fn rank_in(total: Tally?, register: Register) -> Int { total?.rank(register) else 0 }

spec fn position_of(detail_name: Str) -> Int {
  match detail_name {
    "whole_day" => 0
    "page" => 1
    "source" => 2
    else => 3
  }
}

spec fn has_counted(total: Tally, before: Tally?, visitor: u64, part: Part) -> Bool {
  total.views == (before?.views else 0) + 1
    and total.visits == (before?.visits else 0) + Int(part != :later)
    and total.bounces == (before?.bounces else 0) + Int(part == :bounce)
    and every register: Register {
      total.rank(register)
        == max(before?.rank(register) else 0, sketch.rank_from(visitor, register))
    }
}

pub fn TotalKey.is_whole_day(self) -> Bool { @detail == Detail.whole_day.name }
