// One zone of a pour: a stack of patches, one for each layer, that fills from the bottom.
import server/store
import ./plan { Liters, Plan, ZonePlan }

pub data Patch {
  liters: Liters,
  rise_time: Duration,  // How long the patch below has to have been full before this one starts.
  placed: Int = 0,
  filled_at: Moment? = none,
} where 0 <= placed <= liters

pub type Zone {
  pub readonly patches: List<Patch>,
  pub readonly level: Size = 0,  // How many patches are full, and so the layer that's next.
}
  claim @level <= @patches.size
  claim every layer, patch in @patches {
    (layer < @level) == (patch.placed == patch.liters)
      and (layer < @level) == (patch.filled_at is not none)
      and (layer <= @level or patch.placed == 0)
  }

pub Zone is store.Row

pub fn Zone.new(plan: Plan, zone: ZonePlan) -> Zone {
  claim result.level == 0 and result.patches.size == zone.liters.size
  claim every layer, patch in result.patches {
    patch.placed == 0
      and patch.liters == zone.liters[layer]
      and patch.rise_time == plan.layers[layer].rise_time(plan.max_rise_mm_per_hour)
  }

  patches = List.filled_by(zone.liters.size, layer => Patch {
    liters: zone.liters[layer],
    rise_time: plan.layers[layer].rise_time(plan.max_rise_mm_per_hour),
  })

  Zone { patches }
}

pub fn Zone.is_done(self) -> Bool { @level == @patches.size }

// How many liters the next patch still needs.
pub fn Zone.room(self) -> Int {
  if @is_done() { 0 } else { @patches[@level].liters - @patches[@level].placed }
}

// When the permitted rise lets the next patch start. It's none if there's nothing to wait for.
pub fn Zone.ready_at(self) -> Moment? {
  if @level == 0 or @is_done() { return none }
  below_filled_at = @patches[@level - 1].filled_at else panic("the patch below is full")
  below_filled_at + @patches[@level].rise_time
}

pub fn Zone.is_resting(self, now: Moment) -> Bool { @ready_at() is some(ready) and now < ready }

pub fn Zone.place(edit self, liters: Int, now: Moment) {
  require 0 < liters <= @room()

  layer = @level
  @patches[layer].placed += liters
  if @patches[layer].placed == @patches[layer].liters {
    @patches[layer].filled_at = now
    @level += 1
  }
}
