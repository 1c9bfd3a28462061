// The plan that's open, which is saved in the browser after every change.
import storage
import ../rules/examples { Example }
import ../rules/plan { Plan }

live store = storage.slot("plan", Example.finger_tapping.plan())

pub live plan: Plan = @store.value
