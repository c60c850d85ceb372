// The simulated kiln. Its file holds the last order that it was given, and its temperature is
// worked out from that, so it goes on cooling while no runner is there.
import error
import io
import json { Json }
import ./saving { save_unless_canceled }
import ./stamp { Elapsed, Stamp }
import ./units { Celsius, Degrees, Span, longest_gap, room }

// Left alone, the kiln cools by 300 °C an hour from 1220 °C. At full power it gains 420 °C an hour
// when it's cold, and 120 at 1220 °C.
const time_constant = 4h
const full_power_temperature: Celsius = 1700

// How many times faster than real time the kiln runs. At the top, readings are 8 ms apart.
pub type Speed = Int where 1 <= it <= 3600

const order_file = "kiln.json"

pub data Kiln { folder: read io.Folder, speed: Speed }
pub data Reading { temperature: Celsius, stamp: Stamp }

// An order dates from the reading that it answers, and lapses after `longest_gap`. So one that a
// frozen runner sends late has no effect. With no target, the elements are off.
data Order { reading: Reading, target: Celsius? }

Order is Json { is_saved = true }

// Puts a cold kiln in the folder, unless it has one.
pub fn Kiln.set_up(self) {
  claim before io.Folder.save(_, path, order, _, _) {
    io.Folder.exists(path: path) returned false
      and any reading: Reading { json.spells(order, Order { reading, target: none }) }
  }

  if @folder.exists(order_file) { return }

  // It doesn't need `save_unless_canceled`, since `stamp.now` fails first in a canceled task.
  reading = Reading { temperature: room, stamp: stamp.now() }
  @folder.save(order_file, json.encode(Order { reading, target: none }))
}

pub fn Kiln.read(self) -> Reading {
  // A reading is never made up. It's where the kiln's last order has left it by now.
  claim if succeeds {
    last stamp.now returned taken
      and result.stamp == taken
      and any io.Folder.read(_, path, _) returned saved {
        path == order_file and every order: Order {
          since = @time_between(order.reading.stamp, taken).time
          if json.spells(saved, order) {
            result.temperature == temperature_after(order.reading.temperature, order.target, since)
          }
        }
      }
  }

  now = stamp.now()
  saved = @folder.read(order_file)
  order = json.decode_saved<Order>(saved) catch e {
    fail error.other("{@folder.name_of(order_file)} is damaged: {e}")
  }

  since = @time_between(order.reading.stamp, now).time
  Reading {
    temperature: temperature_after(order.reading.temperature, order.target, since),
    stamp: now,
  }
}

pub fn Kiln.set_target(self, reading: Reading, target: Celsius) {
  claim before io.Folder.save(_, path, order, _, _) {
    path == order_file and json.spells(order, Order { reading, target })
  }

  claim if succeeds { io.Folder.save returned _ }

  save_unless_canceled(@folder, order_file, json.encode(Order { reading, target }))
}

// A kiln that can't be read still has to go off, so the order then dates from its last reading.
pub fn Kiln.switch_off(self, last_reading: Reading) {
  claim if succeeds {
    any io.Folder.save(_, path, order, _, is_durable) returned _ {
      path == order_file
        and is_durable
        and if Kiln.read failed {
          json.spells(order, Order { reading: last_reading, target: none })
        } else {
          last Kiln.read returned reading and json.spells(order, Order { reading, target: none })
        }
    }
  }

  reading = @read() catch _ { last_reading }

  // This order has to be given even after a signal. So it's made in the runner's cleanup, and isn't
  // left to `save_unless_canceled`.
  @folder.save(order_file, json.encode(Order { reading, target: none }))
}

// Returns the time that the kiln has been through, which is the real time at a speed of 1.
pub fn Kiln.time_between(self, earlier: Stamp, later: Stamp) -> Elapsed {
  claim result.is_known == later.since(earlier).is_known
  claim result.time == later.since(earlier).time * @speed

  real = later.since(earlier)
  Elapsed { ..real, time: real.time * @speed }
}

// Returns the temperature this long after an order.
pub fn temperature_after(start: Celsius, target: Celsius?, time: Span) -> Celsius {
  wanted = target else return drift(start, room, time)

  // The thermostat gets as near to the target as anything from no power to full power can.
  powered = min(time, longest_gap)
  coolest = drift(start, room, powered)
  hottest = drift(start, full_power_temperature, powered)
  drift(min(max(wanted, coolest), hottest), room, time - powered)
}

// Newton's law of cooling.
fn drift(start: Celsius, toward: Celsius, time: Span) -> Celsius {
  share_left = (-time.float_seconds() / time_constant.float_seconds()).exp()
  left = Degrees.from_float(F64(start - toward) * share_left, :half_up)
    else panic("a share of a temperature is a number")
  toward + left
}
