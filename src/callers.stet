// Who is calling, and the checks that come before a handler.
import error
import settings
import server/auth
import server/config
import server/http { SignedIn }
import server/verbs
import ./machines { Machine }
import ./refusals { Refusal }

pub const max_body = 65_536

pub type Role = manager | driver | counter

pub fn role_of(name: Str) -> Role? {
  copy Role.all.first_where(role => name.starts_with(role.name))
}

expect role_of("driver-dan") == :driver and role_of("counters") == :counter
expect role_of("Manager-meg") is none and role_of("ex-manager") is none

pub fn sign_in(request: http.SignInRequest) -> auth.SignIn<Text> {
  auth.by_token(request.bearer(), settings.Given<config.Tokens>.get())
}

pub fn is_driver(name: Str) -> Bool {
  role_of(name) == :driver and settings.Given<config.Tokens>.get().has(name)
}

// Refuses a stranger first, and then an unknown route. `Allowed` does the rest.
pub data SpecOrder {}

pub SpecOrder is http.Order<Text> {
  fn answer(self, edit arrived: http.Arrived<Text>, steps: http.OrderSteps<Text>) -> http.Response {
    // `require_caller` would give a stranger on another site's page 403.
    if arrived.caller() is none { fail Refusal.unauthorized.error() }
    route = arrived.require_route() catch _ { fail Refusal.no_route.error() }  // even `OPTIONS *`
    arrived.blank_unreadable()  // An id such as %ff is then not found, in its turn.

    // A wrong role comes before a long body, so `admit` meets this failure again and reports it.
    arrived.read_body(steps, max_body) catch error.Error { status: 413, .. } {}
    arrived.run(steps, route)
  }
}

// The roles that may use a route.
pub trait Audience { const roles: List<Role> }

pub type Managers {}
pub Managers is Audience { roles = [:manager] }

pub type Drivers {}
pub Drivers is Audience { roles = [:driver] }

pub type Counters {}
pub Counters is Audience { roles = [:counter] }

pub type ManagersAndDrivers {}
pub ManagersAndDrivers is Audience { roles = [:manager, :driver] }

pub type ManagersAndCounters {}
pub ManagersAndCounters is Audience { roles = [:manager, :counter] }

// A caller whose role is in the audience. Every handler takes one.
pub check Allowed<A> { pub readonly by: SignedIn<Text>, pub readonly role: Role }

pub data Given { request: http.Request }

pub Allowed<A: Audience> is verbs.Caller<Text> {
  checks = Role.all.filter(role => not A.roles.has(role)).map(role => role.name)

  fn admit(take by: SignedIn<Text>, given: Given, edit _tx: verbs.NoDatabase) -> Allowed<A> {
    claim if succeeds {
      result.by.id == (old by).id
        and result.by.id.starts_with(result.role.name)
        and A.roles.has(result.role)
    }

    role = role_of(by.id) else fail Refusal.forbidden.error()
    if not A.roles.has(role) { fail Refusal.forbidden.error() }
    _ = given.request.any_sent().body()  // This fails if the body is too long, even in a GET.
    Allowed { by, role }
  }
}

// Whether the machine exists, and the caller is a manager or its driver now (R1).
pub spec fn Allowed.reaches<A>(self, stored: Machine?) -> Bool {
  stored is some(machine) and (@role == :manager or @by.id == machine.driver)
}

// Refuses a caller who is neither a manager nor the machine's driver now.
pub fn Allowed.check_reaches<A>(self, machine: Machine) {
  claim succeeds == (@role == :manager or @by.id == machine.driver)

  if @role != :manager and @by.id != machine.driver { fail Refusal.forbidden }
}
