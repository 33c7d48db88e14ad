import random

test "reminders agree with a list that's searched from the start" (seed: u32) {
  var rng = random.new(seed), reminders = Reminders.new(), model = List<Reminder>()
  for _ in 0..300 {
    device = rng.below(12)
    name = rng.below(3)
    time = Moment.epoch() + rng.below(40) * 1s
    match rng.below(4) {
      0 => {
        reminders.cancel(device, name)
        model.retain(other => (other.device, other.name) != (device, name))
      }
      1 => if reminders.pop_due(time) is some(fired) {
        expect fired.due <= time and model.has(fired) and model.all(other => other.due >= fired.due)
        model.retain(other => other != fired)
      } else {
        expect model.all(other => other.due > time)
      }
      else => {
        reminders.set(Reminder { device, name, due: time })
        model.retain(other => (other.device, other.name) != (device, name))
        model.push(Reminder { device, name, due: time })
      }
    }

    expect reminders.count() == model.size
  }

  expect Set.of(reminders.list()) == Set.of(model)
}
