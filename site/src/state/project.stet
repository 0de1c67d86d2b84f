// The plan, which is saved in the browser.
import storage
import ../drawing/axis { Axis }
import ../examples { Example }
import ../rules/forecast { Forecast }

live store = storage.slot("tower-plan", Example.office.plan())

pub live plan = @store.value
pub live forecast = Forecast(@plan)
pub live axis = Axis(@forecast.schedule.end())
