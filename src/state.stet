// What the server saves. rules.stet has the rules that every change to it has to follow.
part rules

import calls
import server/members
import server/saved_state
import server/store
import ../share/chutes { Chute }
import ../share/looks { Color, Shape }
import ./roles { Role }

// A form shows the message that follows each `where`.
pub type UserName = Text
  where not it.is_blank() and it.char_count() <= 100, "Enter a name of up to 100 characters."

pub type Name = Text
  where not it.is_blank() and it.char_count() <= 40, "Enter a name of up to 40 characters."

pub type Note = Text where it.char_count() <= 200, "Keep this to 200 characters."

// `tip` says how to recognize it, and `chute` is the plant's rule for it.
pub data Material { name: Name, tip: Note, shape: Shape, color: Color, chute: Chute }

// Everyone who has signed in may see all of these rows.
pub type State {
  // By user id. Show these to others, and not email addresses.
  pub names: store.Table<Text, UserName> = store.Table(),
  pub materials: store.Table<Text, Material> = store.Table(),  // by id
}

pub State is store.Tables

pub const database = saved_state.Database<State>.new()

// Users sign in with an email address that they've shown is theirs. Their session is in a cookie.
pub const store_options: saved_state.Options = saved_state.Options {
  members: members.Options {
    token_transport: :cookie,
    names: :confirmed_emails,
    // This lets one quality lead demote or disable another who has left.
    top_role: Role.lead.rank,
  },
}

pub fn State.material(self, id: Str) -> Material {
  @materials.get(id) else fail calls.not_found("There's no such material.")
}
