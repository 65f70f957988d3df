// The privileges, and the rule by which a score gains and loses one.
import ./history { Stamp }
import ./worth { point }

// A privilege is gained on reaching `gained_at` points, and lost on falling below `kept_at`.
// Using it takes a `quorum` of members who hold it.
pub table Privilege | gained_at: Int | kept_at: Int | quorum: Int {
  editing           | 50             | 30           | 2
  closing           | 100            | 60           | 3
  reopening         | 150            | 90           | 3
}

pub data Change { stamp: Stamp, is_grant: Bool, score: Int }

// The times at which one member has gained and lost one privilege in one topic, in order.
pub type Tenure { pub readonly privilege: Privilege, pub readonly changes: List<Change> }
  // Grants and withdrawals take turns, and each was at a score that calls for it.
  claim every i, change in @changes {
    change.is_grant == (i % 2 == 0)
      and if change.is_grant {
        change.score >= @privilege.gained_at * point
      } else {
        change.score < @privilege.kept_at * point
      }
  }
  claim every j in 0..@changes.size {
    every i in 0..j { @changes[i].stamp <= @changes[j].stamp }
  }

pub spec fn Tenure.held_at(self, at: Stamp) -> Bool {
  @changes.count(change => change.stamp <= at) % 2 == 1
}

pub spec fn Tenure.ends_by(self, at: Stamp) -> Bool {
  every change in @changes { change.stamp <= at }
}

pub fn Tenure.new(privilege: Privilege) -> Tenure { Tenure { privilege, changes: [] } }

pub fn Tenure.is_held(self) -> Bool { @changes.size % 2 == 1 }

pub fn Tenure.was_held(self, at: Stamp) -> Bool {
  claim result == @held_at(at)

  @changes.partition_point(change => change.stamp <= at) % 2 == 1
}

// Call this whenever the score has moved.
pub fn Tenure.follow(edit self, stamp: Stamp, score: Int) {
  proved require @ends_by(stamp)

  claim @privilege == old @privilege and @ends_by(stamp)
  claim every at: Stamp {
    @held_at(at) == if at < stamp { (old self).held_at(at) } else { @is_held() }
  }

  claim if score >= @privilege.gained_at * point { @is_held() }
  claim if score < @privilege.kept_at * point { not @is_held() }
  claim if @privilege.kept_at * point <= score < @privilege.gained_at * point {
    @changes == old @changes
  }

  needed = if @is_held() { @privilege.kept_at } else { @privilege.gained_at }
  should_hold = score >= needed * point
  if should_hold != @is_held() {
    @changes.push(Change { stamp, is_grant: should_hold, score })
  }
}

// The harm to rule out is a privilege that one vote either way could turn on and off.
pub proof fn never_flickers(tenure: Tenure, i: Int) {
  require 1 <= i < tenure.changes.size

  claim (tenure.changes[i].score - tenure.changes[i - 1].score).abs() > 20 * point
}
