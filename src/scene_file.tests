test "parcels follow each other, a gap apart" {
  parcels = parse("box 300x200x100\n\ngap 100  # closer\ndrum 80x50 turn=-30 shift=12\r\n").parcels
  expect parcels == [
    Parcel { parts: [Part { length: 300.0, width: 200.0, height: 100.0 }], front: 150.0 },
    Parcel {
      parts: [Part { shape: :drum, length: 80.0, width: 80.0, height: 50.0 }],
      front: 550.0,
      turn: -30.0,
      shift: 12.0,
    },
  ]
}

test "a part makes its parcel longer" {
  parcels = parse("box 100x100x10\nand box 100x40x30 along=-90 across=5\nbox 50x50x50").parcels
  expect parcels[0].parts[1]
    == Part { length: 100.0, width: 40.0, height: 30.0, along: -90.0, across: 5.0 }
  expect parcels[1].front == 150.0 + 190.0 + 300.0
}

test "an event is at power-on, between parcels, or measured from the last one's front" {
  text =
    "dead top 5-7\nspeed 250 at=9\nbox 100x100x10\nstop 3 at=40\nlight 900 flicker=80\ndim side 2"
  expect parse(text).events == [
    Event { at: 0.0, action: :beams(:top, 5, 7, :dead) },
    Event { at: 9.0, action: :speed(250) },
    Event { at: 190.0, action: :stop(3s) },
    Event { at: 400.0, action: :light(900, 80) },
    Event { at: 400.0, action: :beams(:side, 2, 2, :dim) },
  ]
}

test "beams are revived with the frames, ranges and timing of dead ones" {
  expect parse("revived top 192\nbox 100x100x10\nrevived side 5-7 at=40").events == [
    Event { at: 0.0, action: :beams(:top, 192, 192, :revived) },
    Event { at: 190.0, action: :beams(:side, 5, 7, :revived) },
  ]
}

test "a parcel weighs 500 g, unless its first line says otherwise" {
  parcels = parse("box 9x9x9\ndrum 9x9 weight=1\nbox 9x9x9 weight=100000\nand box 9x9x9").parcels
  expect parcels.map(parcel => parcel.grams) == [500, 1, 100_000]
}

test "the scale dies and is revived with the timing of beams" {
  expect parse("dead scale\nbox 100x100x10\nrevived scale at=40\ndead scale").events == [
    Event { at: 0.0, action: :scale(false) },
    Event { at: 190.0, action: :scale(true) },
    Event { at: 400.0, action: :scale(false) },
  ]
}

test "an event is halfway between two parcels, even if their gap is set after it" {
  played = parse("box 100x100x10\ndead top 170-215\ngap 60\nbox 50x50x50")
  expect played.parcels[0].back() == 250.0 and played.parcels[1].front == 310.0
  expect played.events[0].at == 280.0
}

type Line = parcel(turn: u8) | part(along: i8) | gap(u8) | event

test "whatever the order of the lines, each event is halfway across its gap" (lines: List<Line>) {
  var text = "", parcel_count = 0, last_gap = 300.0, parcels_before = List<Int>()
  for line in lines {
    match line {
      :parcel(turn) => {
        text.add("box 100x50x10 turn={turn}\n")
        parcel_count += 1
      }
      :part(along) => if parcel_count > 0 { text.add("and box 200x30x10 along={along}\n") }
      :gap(mm) => {
        text.add("gap {mm}\n")
        last_gap = F64(mm)
      }
      :event => {
        text.add("stop 1\n")
        parcels_before.push(parcel_count)
      }
    }
  }

  Scene { parcels, events } = parse(text)
  expect events.size == parcels_before.size
  for index, count in parcels_before {
    if count == 0 {
      expect events[index].at == 0.0
      continue
    }

    back = parcels[count - 1].back()
    next_front = parcels.get(count)?.front else (back + last_gap)
    expect (events[index].at - (back + next_front) / 2.0).abs() < 1e-6
  }
}

table mistakes(row: Int) -> (Str, Str) {
  0    => ("crate 1x1x1", "crate isn't something that a scene can have")
  1    => ("box 10x10", "expected LENGTHxWIDTHxHEIGHT")
  2    => ("drum 10x0", "a side has to be a whole number from 1 to 10000")
  3    => ("box 1x1x1 trun=3", "didn't expect trun=")
  4    => ("box 1x1x1 turn=3 turn=4", "turn is given twice")
  5    => ("and box 1x1x1", "there's no parcel to add to")
  6    => ("speed 0", "the speed has to be a whole number from 1 to 5000")
  7    => ("dead top 384", "a beam has to be a whole number from 0 to 383")
  8    => ("dead top 9-8", "the last beam has to be a whole number from 9 to 383")
  9    => ("dead left 1", "expected top or side")
  10   => ("stop 1 2", "didn't expect 2")
  11   => ("box 1x1x1 weight=0", "weight has to be a whole number from 1 to 100000")
  12   => ("box 1x1x1 weight=100001", "weight has to be a whole number from 1 to 100000")
  13   => ("dim scale", "expected top or side")
  14   => ("dead scale 3", "didn't expect 3")
  else => ("at=3", "expected a word before the options")
}

test "a mistake is reported with its line" {
  (line, message) = mistakes(each(0..16))
  _ = parse("# a comment\n{line}") catch e {
    expect e == InvalidScene { line_number: 2, message }
    return
  }

  panic("it was accepted")
}

test "a later part has no weight of its own" {
  expect parse("box 9x9x9\nand box 9x9x9 weight=5") fails InvalidScene { line_number: 2, .. }
}

test "damaged text is read or refused, and never panics" (position: u8, damage: Text) {
  text = "box 30x20x10 turn=5\nand drum 9x9 along=3\ndead top 1-2 at=4\nlight 9 flicker=1\nstop 1"
  cut = Int(position) % text.size
  _ = parse("{text[..cut]}{damage}{text[cut + 1..]}") catch _ { Scene {} }
}
