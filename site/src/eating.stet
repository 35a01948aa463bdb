// Deletes a kept voyage, once question.stet has had a yes.
import widgets/toasts
import ./keeper
import ./locker
import ./locks
import ./voyage

// Eating the present voyage begins that number afresh.
pub fn eat(seed: u32) {
  if seed == keeper.number {
    await voyage.start_over_after(() => await delete(seed))
  } else {
    await delete(seed)
  }
}

fn delete(seed: u32) {
  // A tab that's sailing it has to stop, or it would keep it again.
  _ = await locks.take_helm(seed, () => {})
  is_allowed = await locks.alone(seed, () => {
    if not await locker.eat(seed) { report_uneaten(seed) }
  })

  if not is_allowed { report_uneaten(seed) }
}

fn report_uneaten(seed: u32) {
  toasts.show("The browser wouldn't delete voyage {seed}.", kind: :error)
}
