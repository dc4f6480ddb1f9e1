// What the operator gives the relay. It's read once, and never changes while the relay runs.
import io
import tls { Tls }
import server/config
import ./staff { Staff }

// A crowd of one would be the caller herself.
pub type Promise = Int where it >= 2

pub type Setup {
  pub readonly staff: Frozen<Staff>,
  pub readonly callers: config.Tokens,
  pub readonly advisers: config.Tokens,
  pub readonly promised: Promise,
  pub readonly identity: tls.Identity?,  // none if the operator has turned TLS off
}

pub fn load(staff_file: Path, caller_file: Path, adviser_file: Path, promised: Promise) -> Setup {
  text = io.read_text(staff_file) catch e { fail config.invalid("--staff", "{e}") }
  list = staff.parse(text) catch e { fail config.invalid("--staff", "{e}") }
  if list.size() < promised {
    fail config.invalid("--promise", "the staff list has only {list.size()} employees")
  }

  callers = config.tokens_from_file(caller_file)
  advisers = config.tokens_from_file(adviser_file)
  if callers.overlaps(advisers) {
    fail config.invalid("--adviser-tokens", "one of them is also a caller's token")
  }

  check_everyone_can_call(list, callers)
  Setup { staff: Frozen.of(list), callers, advisers, promised, identity: load_identity() }
}

// TLS 1.2 shows the network a ticket in one call, and again when her next call resumes the session.
fn load_identity() -> tls.Identity? {
  identity = try config.identity_from_settings("PLAINTEXT", "TLS_CERT", "TLS_KEY")
  :ok(narrowed) = Tls.server_versions(identity, :tls13, :tls13)
    else fail config.invalid("TLS_CERT", "it can't be used with TLS 1.3")
  narrowed
}

// An employee with no token can't be the caller, so she would hide nobody in a crowd.
fn check_everyone_can_call(list: Staff, callers: config.Tokens) {
  holders = Set.of(callers.names())
  for id in holders {
    if list.employee(id) is none {
      fail config.invalid("--caller-tokens", "{id} isn't on the staff list")
    }
  }

  for id in list.ids() {
    if not holders.has(id) { fail config.invalid("--caller-tokens", "{id} has no token") }
  }
}
