// Lets whoever runs the server take back an admin's account, by starting it with ADMIN_RESET=1.
import error
import settings { Secret }
import system { Setting }
import unicode
import server/members
import server/rules
import ./access
import ./state { database }

pub type Reset { name: Setting, password: Secret }

pub fn from_settings() -> Reset? {
  if settings.bool("ADMIN_RESET") != true { return none }
  name = settings.text("ADMIN_NAME") else fail not_an_admin()
  password = settings.secret("ADMIN_PASSWORD")
    else fail settings.invalid("ADMIN_PASSWORD", "has to be set, since ADMIN_RESET is")
  Reset { name, password }
}

// Call this before serving, so that nothing can change the account meanwhile.
pub fn Reset.carry_out(self) {
  admin = database.members().by_name(@name) else fail not_an_admin()
  if admin.role < access.admin_role { fail not_an_admin() }

  // `/join` refuses this too, but `hash_password` isn't told the name.
  password = @password.expose()
  if likeness(password) == likeness(admin.name) {
    fail settings.invalid("ADMIN_PASSWORD", "can't be the admin's name")
  }

  hash = members.hash_password(password, database) catch error.Error { status: 400, reason, .. } {
    fail settings.invalid("ADMIN_PASSWORD", "is refused: {reason}")
  }

  database.change(rules.no_caller(), (_, tx) => {
    tx.allow_when_full()  // Whoever had the password may have filled the server.
    members.set_password(edit tx, admin.id, hash, members.allowed_by_app(), database)
  })
}

fn not_an_admin() -> settings.Invalid {
  settings.invalid("ADMIN_NAME", "has to be an admin's name, since ADMIN_RESET is set")
}

// As server/members compares a password with a name. None of unicode's foldings is quite the same.
fn likeness(text: Str) -> Text {
  var plain = ""
  for c in unicode.nfc(unicode.trim(text)).chars {
    plain.push_char(unicode.lower_char(unicode.upper_char(c)))
  }

  plain.replace("ß", "ss")
}
