// One pour, from its plan to its last placement. Nothing here uses a port.
import server/store
import ./plan { Plan }

pub type Pour { pub readonly plan: Plan }
pub Pour is store.Row

pub fn Pour.new(take plan: Plan) -> Pour { Pour { plan } }
