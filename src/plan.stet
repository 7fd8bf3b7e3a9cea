// What the engineer enters before a pour. A plan that can't be followed is refused as it's read.
import json { Json }
import unicode

pub const max_zones = 50
pub const max_layers = 50

pub type Name = Text
  where 1 <= it.size <= 80 and not it.is_blank(), "must have 1 to 80 bytes, and not be blank"

pub type Liters = Int where 1 <= it <= 100_000_000
pub type LitersToFill = Int where 0 <= it <= 100_000_000
pub type Minutes = Int where 1 <= it <= 10_080
pub type Millimeters = Int where 1 <= it <= 100_000
pub type Tolerance = Int where 0 <= it <= 20

// `cover_minutes` is how long a patch of this layer may lie uncovered.
pub data Layer { thickness_mm: Millimeters, cover_minutes: Minutes }

// `liters` has the zone's volume in each layer, from the bottom up. A zone that stops below the top
// of the pour, as the edge of a stepped footing does, lists fewer.
pub data ZonePlan { name: Name, liters: List<Liters> }

pub data Plan {
  name: Name,
  load_life_minutes: Minutes,  // How long a load can be used for, from when it was batched.
  max_rise_mm_per_hour: Millimeters,
  layers: List<Layer>,
  zones: List<ZonePlan>,
  tolerance_percent: Tolerance? = none,  // None counts as 0, and stays out of the record's plan.
}
  where 1 <= layers.size <= max_layers, "a plan needs 1 to 50 layers",
    1 <= zones.size <= max_zones, "a plan needs 1 to 50 zones",
    every zone in zones { 1 <= zone.liters.size <= layers.size },
    "a zone needs at least one volume, and at most one for each layer",
    zones.any(zone => zone.liters.size == layers.size), "no zone has a volume for the top layer",
    names_differ(zones), "two zones have the same name",
    can_cover_in_time(layers, max_rise_mm_per_hour),
    "at this rise, a layer would pass its time limit before the next could start, so split the layer above it"

pub Plan is Json

// Nothing paces the concrete within a patch, so its thickness is how far a zone can rise at once.
// A new plan is refused for this. It isn't a `where`, since saved pours may have such a layer.
pub fn Plan.has_thick_layer(self) -> Bool {
  claim result == any layer in @layers { layer.rise_time(@max_rise_mm_per_hour) > 1h }

  @layers.any(layer => layer.thickness_mm > @max_rise_mm_per_hour)
}

// How long a zone has to rest before this layer goes on, to keep within the permitted rise.
pub fn Layer.rise_time(self, max_rise_mm_per_hour: Millimeters) -> Duration {
  // Rounding never lets the concrete rise faster, and costs less than a millisecond.
  claim result.ms() * max_rise_mm_per_hour >= @thickness_mm * 3_600_000
  claim (result.ms() - 1) * max_rise_mm_per_hour < @thickness_mm * 3_600_000

  Duration.from_ms((@thickness_mm * 3_600_000).ceil_div(max_rise_mm_per_hour))
}

pub fn Plan.find_zone(self, name: Str) -> Size? {
  @zones.find_where(zone => unicode.name_key(zone.name) == unicode.name_key(name))
}

fn names_differ(zones: [ZonePlan]) -> Bool {
  Set.of(zones.map(zone => unicode.name_key(zone.name))).size == zones.size
}

fn can_cover_in_time(layers: [Layer], max_rise_mm_per_hour: Millimeters) -> Bool {
  every above in 1..layers.size {
    layers[above].rise_time(max_rise_mm_per_hour) < 1m * layers[above - 1].cover_minutes
  }
}
