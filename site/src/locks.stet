// How tabs share the voyages. The browser's locks need no storage, so they work when that's full.
// A browser that refuses them refuses its storage too.
import browser

// Takes a voyage from whichever tab has it, and holds it during `work`. This returns true as soon
// as another tab takes it in turn.
pub fn take_helm(seed: u32, work: fn()) -> Bool {
  _ = await navigator.locks.request(
    "helm/{seed}",
    LockOptions(steal: true),
    _ => await work(),
  ) catch e {
    return e.name == "AbortError"
  }

  false
}

// Works on a voyage's files while no other tab does. This returns false if that's refused.
pub fn alone(seed: u32, work: fn()) -> Bool {
  _ = await navigator.locks.request("files/{seed}", _ => await work()) catch _ { return false }
  true
}
