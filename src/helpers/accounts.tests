// People's accounts and names.
//
// `Server.FILE.NAME(…)` makes the call that the page would. A client's `send` sends it and returns
// the result, or fails as it would on the page. `post_call` returns the whole reply.
import calls { Edit, ExportCall }
import server/scenarios {
  Checkpoint, TestClient, anonymous, as_user, becomes_true, checkpoint, last_as_reply,
}
import ../account
import ../names { UserName }
import ../people
import ../reset
import ../roles { Role }

// The settings in `play` add an admin, who is `signed_in("admin")`.
pub fn signed_in(name: Str) -> TestClient {
  signing_in = Server.account.sign_in("{name}@example.com", "a-password")
  as_user(name).with_login(anonymous().post_call(signing_in))
}

// Returns the code in the newest mail to them, which starts with a link that ends in it.
pub fn mailed_code(name: Str, since: Checkpoint) -> Text {
  to_them: Text = "MAIL {name.lower_ascii()}@example.com"
  expect becomes_true(20s, () => not since.outgoing_calls(to_them).is_empty())
  line = copy last_as_reply(since.outgoing_calls(to_them)).body.lines()[0]
  Text(line.cut('#').1 else panic("the mail has no link"))
}

// Returns someone whom the admin has invited, and who has accepted.
pub fn joined(name: Str, role: Role = :member) -> TestClient {
  invited_by(signed_in("admin"), name, role)
}

pub fn invited_by(staff: TestClient, name: Str, role: Role = :member) -> TestClient {
  since = checkpoint()
  staff.send(Server.people.invite(name, "{name.lower_ascii()}@example.com", role))
  anonymous().send(Server.reset.set_password(mailed_code(name, since), "a-password"))
  signed_in(name)
}

pub fn id_of(staff: TestClient, name: Str) -> Text {
  everyone = staff.send(Server.people.list())
  copy (everyone.first_where(it => it.email == "{name.lower_ascii()}@example.com")
    else panic("not listed")).id
}

pub fn names_listed(staff: TestClient) -> List<Text> {
  staff.send(Server.people.list()).map(it => Text(it.name)).sorted()
}

// ## Names

pub fn name_of(member: TestClient) -> Text { Text(member.send(Server.account.my_name())) }

pub fn renaming(member: TestClient, name: Str) -> ExportCall<UserName> {
  Server.account.rename(Edit.of(name_of(member), name))
}

pub fn rename(member: TestClient, name: Str) {
  expect member.send(renaming(member, name)) == name and name_of(member) == name
}

// Returns the reason, which has to be given at the name's field.
pub fn refusal<T: Owned>(caller: TestClient, call: ExportCall<T>) -> Text {
  reply = caller.post_call(call)
  expect reply.status() == 400 and reply.text_at("field") == "name"
  reply.text_at("message")
}

pub const taken = "Someone else already has that name."
pub const reserved = "That name is kept for people who have left."
pub const blank = "A name needs a letter or a digit that people can see."
