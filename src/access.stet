// Who is calling, and what they may do.
import codec
import error
import json { Json }
import server/auth
import server/config
import server/http { SignedIn }
import server/verbs { NoDatabase }
import ./names { Name }
import ./state { database }

pub const client_role = 0
pub const phone_role = 1
pub const supervisor_role = 2
pub const admin_role = 3

pub data OneClient { client: Name }

// What the holder of a key may do. Admins have no keys, but tokens in ADMIN_TOKENS.
pub type Grant = client(OneClient) | phone_system | supervisor
pub Grant is Json { tag = :member("role") }

pub data Key { hash: Text, grant: Grant }

pub fn sign_in(admins: config.Tokens, request: http.SignInRequest) -> auth.SignIn<Text> {
  if auth.verify_token(request.bearer(), admins) is some(proof) {
    return auth.by_proof(proof, admin_role)
  }

  auth.by_hash(request.bearer(), hash => {
    (id, key) = database.state().keys.find(it => it.hash, codec.hex(hash)) else return :unknown
    match key.grant {
      :client(only) => :found(id_of_client(only.client), client_role)
      :phone_system => :found("phone:{id}", phone_role)
      :supervisor => :found("supervisor:{id}", supervisor_role)
    }
  })
}

fn id_of_client(client: Str) -> Text { "client:{client}" }

// One client's key never signs in as another.
pub proof fn client_ids_differ(a: Name, b: Name) {
  claim (id_of_client(a) == id_of_client(b)) == (a == b)
}

pub type Supervisor = verbs.HasRole<Text, supervisor_role>
pub type Admin = verbs.HasRole<Text, admin_role>

pub check PhoneSystem { pub readonly caller: SignedIn<Text> }

pub PhoneSystem is verbs.Caller<Text> {
  checks = ["the phone system"]

  // Those above it are refused too, so that nobody who's judged by the figures can add to them.
  fn admit(take by: SignedIn<Text>, _given: (), edit _tx: NoDatabase) -> PhoneSystem {
    if by.role != phone_role { fail error.forbidden() }
    PhoneSystem { caller: by }
  }
}

// Leave to read one client's figures.
pub check ClientReader { pub readonly client: Name }

pub ClientReader is verbs.Caller<Text> {
  checks = ["the client itself, or a supervisor"]

  // Another client gets 404, as if this one didn't exist.
  fn admit(take by: SignedIn<Text>, given: OneClient, edit _tx: NoDatabase) -> ClientReader {
    claim succeeds
      == (by.role >= supervisor_role
        or (by.role == client_role and by.id == id_of_client(given.client)))
    claim if succeeds { result.client == given.client }

    is_own = by.role == client_role and by.id == id_of_client(given.client)
    if not is_own and by.role < supervisor_role { fail error.not_found() }
    ClientReader { client: given.client }
  }
}
