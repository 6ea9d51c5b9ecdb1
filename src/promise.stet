// One promise, from one party to another.
import time { Date }
import ./entries { Obligation }

pub type Promise {
  pub readonly by: Text,
  pub readonly to: Text,
  pub readonly obligation: Obligation,
  pub readonly due: Date?,
}

pub fn Promise.new(by: Str, to: Str, obligation: Obligation, due: Date?) -> Promise {
  Promise { by, to, obligation, due }
}
