// Keeps anyone from joining under a full-width form of a member's name, as Chinese keyboards often
// type it. server/members saves the names themselves, and only ignores their case.
import error
import unicode
import server/members { Member }
import server/store
import ./access { MemberId }

// The names of those who had joined when the server started. Some may share a key, from before this
// rule. They aren't put in the table, since a server whose memory is full would refuse that change.
pub type EarlierNames { keys: Set<Text> }

// The names of those who have joined since.
pub type NewNames = store.Table<Text, MemberId, store.Unsaved>

pub fn EarlierNames.new(everyone: [Member]) -> EarlierNames {
  EarlierNames { keys: Set.of(everyone.map(member => name_key(member.name))) }
}

// NFKC on the whole name would also take "x²" for "x2", and `unicode.name_key` takes "ß" for "ss".
fn name_key(name: Str) -> Text {
  var plain = ""
  for c in name.chars {
    match c {
      '\u{200c}' | '\u{200d}' => {}  // server/members ignores these joiners too.
      '￣' => plain.push_char('¯')   // NFKC would go on to take the macron apart.
      '\u{ff00}'..='\u{ffef}' => plain.add(unicode.nfkc("{c}"))
      else => plain.push_char(c)
    }
  }

  unicode.fold_simple(unicode.nfd(plain))
}

pub fn add(edit names: NewNames, earlier: EarlierNames, id: MemberId, name: Str) {
  key = name_key(name)
  if earlier.keys.has(key) or names.has(key) {
    fail error.conflict("that's already taken", code: "taken")
  }

  names.insert(key, id)
}
