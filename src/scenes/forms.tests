// A plan as an engineer sends it. Nothing here is checked, so that a scene can send a bad one.
import json { Json }

// Left as it is, this has two zones and two layers, and a zone rests for 30 minutes between them.
pub data PlanForm {
  name: Text = "Pier 4",
  load_life_minutes: Int = 90,
  max_rise_mm_per_hour: Int = 600,
  layers: List<LayerForm> = [LayerForm {}, LayerForm {}],
  zones: List<ZoneForm> = [
    ZoneForm { name: "north", liters: [5000, 5000] },
    ZoneForm { name: "south", liters: [3000, 3000] },
  ],
  tolerance_percent: F64? = none,
}

pub PlanForm is Json

pub data LayerForm { thickness_mm: Int = 300, cover_minutes: Int = 120 }
pub data ZoneForm { name: Text, liters: List<Int> }

// A plan with one zone, north, which takes these liters in its layers.
pub fn one_zone_plan(liters: List<Int>) -> PlanForm {
  PlanForm {
    layers: List.filled(liters.size, LayerForm {}),
    zones: [ZoneForm { name: "north", liters }],
  }
}
