// A barge with round numbers, for the other tests to share.

import /barge { Barge }
import /src/deck { Deck }
import /src/hull { Flotation }
import /src/input {
  Bay, Channel, Forecast, Hull, Limits, Load, Parcel, Shower, Tide, Waste, checked_bays,
  checked_wastes,
}
import /src/units { Kilograms }

// It displaces 306.6 kg for each millimeter, so it draws 250 mm when it's empty.
pub const sample_hull = Hull {
  length_mm: 30_000,
  beam_mm: 10_000,
  side_mm: 2000,
  empty_kg: 76_650,
  center_forward_mm: 0,
  center_height_mm: 1000,
}

pub const sample_limits = Limits {
  max_tilt_mm_per_m: 35,
  min_deck_height_mm: 500,
  max_heap_height_mm: 4000,
}

pub type Kind = Int where 0 <= it < 4

pub const rubble = 0
pub const paper = 1
pub const plastic = 2
pub const sludge = 3

pub const sample_wastes: List<Waste> = [
  Waste { liters_per_tonne: 500, repose_mm_per_m: 700, absorbs_g_per_kg: 0 },
  Waste { liters_per_tonne: 5000, repose_mm_per_m: 500, absorbs_g_per_kg: 1500 },
  Waste { liters_per_tonne: 20_000, repose_mm_per_m: 300, absorbs_g_per_kg: 0 },
  Waste { liters_per_tonne: 1000, repose_mm_per_m: 10, absorbs_g_per_kg: 100 },
]

pub type BayIndex = Int where 0 <= it < 3

pub const port_side = 0
pub const middle = 1
pub const starboard_side = 2

// Three bays side by side, of 60 square meters each.
pub const sample_bays: List<Bay> = [
  Bay { from_stern_mm: 5000, from_port_mm: 500, length_mm: 20_000, width_mm: 3000 },
  Bay { from_stern_mm: 5000, from_port_mm: 3500, length_mm: 20_000, width_mm: 3000 },
  Bay { from_stern_mm: 5000, from_port_mm: 6500, length_mm: 20_000, width_mm: 3000 },
]

pub fn empty_barge(bays: [Bay] = sample_bays, limits: Limits = sample_limits) -> Barge {
  Barge(sample_hull, limits, bays, sample_wastes, 0)
}

pub fn walled_barge() -> Barge {
  empty_barge(sample_bays.map(bay => Bay { ..bay, wall_mm: 1000 }))
}

pub fn barge_with(load: Load) -> Barge {
  var barge = empty_barge()
  expect barge.load(load) is none
  barge
}

pub fn bare_deck(bays: [Bay], wastes: [Waste] = sample_wastes) -> Deck {
  Deck(checked_bays(bays), checked_wastes(wastes))
}

pub fn one_parcel(bay: Int, kind: Int, kg: Int) -> Load { parcels([(bay, kind, kg)]) }

// Each parcel is a bay, a kind and its kilograms.
pub fn parcels(listed: [(Int, Int, Int)]) -> Load {
  Load { parcels: listed.map(((bay, kind, kg)) => Parcel { bay, kind, kg }) }
}

pub fn in_every_bay(kind: Size, kg: Kilograms) -> Load {
  Load { parcels: List.filled_by(3, bay => Parcel { bay, kind, kg }) }
}

pub fn flotation(barge: Barge) -> Flotation {
  :afloat(float) = barge.balance() else panic("the barge is upset")
  float
}

// The corners' depths: port and starboard at the bow, and then the same at the stern.
pub fn depths(float: Flotation) -> List<Int> {
  corners = float.corners
  [corners.bow_port_mm, corners.bow_starboard_mm, corners.stern_port_mm, corners.stern_starboard_mm]
}

pub fn heights(barge: Barge) -> List<Int> { barge.heaps().map(heap => heap.height_mm) }

// One millimeter a minute, which is 60 kg on each of the sample's bays.
pub fn downpour(from: Int, until: Int) -> Shower {
  Shower { from, until, microns_per_hour: 60_000 }
}

// With 20 tonnes of paper on one side, it tilts the barge too far from minute 253.
pub const storm: List<Shower> = [downpour(100, 280)]

// It moves 10 mm a minute, from low water at 0, 200 and 400 to high water at 100 and 300.
pub const sample_tides: List<Tide> =
  List.filled_by(9, at => Tide { minute: at * 50, height_mm: [0, 500, 1000, 500][at % 4] })

pub const hour_of_high_water: List<Tide> = [
  Tide { minute: 0, height_mm: 1000 },
  Tide { minute: 60, height_mm: 1000 },
]

// The empty barge needs 200 mm of tide to cross it.
pub const sample_channel = Channel { depth_mm: 150, margin_mm: 100, minutes: 20 }

// Ten hours at chart datum.
pub const steady_tide: List<Tide> =
  List.filled_by(11, hour => Tide { minute: hour * 60, height_mm: 0 })

pub fn dry(tides: [Tide]) -> Forecast { Forecast { tides, showers: [] } }

pub fn channel_of(depth_mm: Int) -> Channel { Channel { ..sample_channel, depth_mm } }
