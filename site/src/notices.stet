// Telling the owner that something wasn't done, and why.
import widgets/toasts

const refusal_time = 5s

// From the oldest.
pub var refusals_showing: List<Text> = []

pub action refuse(reason: Text) {
  overlap if running

  toasts.show(reason, kind: :error, duration: refusal_time)
  @refusals_showing.push(reason)
  await sleep(refusal_time)
  _ = @refusals_showing.remove(0)
}
