import ./circle { Percent }
import ./dice { TrialLane }
import ./luck { Mood }
import ./samples { larks, owls }

// Together, these have the most families and the highest plenty that a diary holds.
const leavers = Kind { ..owls, families: 70, free_evenings: [:fri, :sat, :fri], stays_years: 1 }
const savers = Kind { ..larks, families: 185, reserve: 254, plenty: 255 }

test "a circle fits if its families and their plenty fit in a byte" {
  expect fits(Circle { kinds: [leavers, savers] })
  expect not fits(Circle { kinds: [leavers, Kind { ..savers, families: 186 }] })
  expect not fits(Circle { kinds: [leavers, Kind { ..savers, plenty: 256 }] })
}

type Weeks = Int where 1 <= it <= 4

test "a diary has the luck that its trial would draw one week after another" (
  seed: Int,
  lane: TrialLane,
  weeks: Weeks,
  wish_percent: Percent,
) {
  kinds: List<Kind> = [leavers, Kind { ..savers, wish_percent }]
  var dice = Dice(seed, 0), diary = Diary(kinds)
  diary.draw(kinds, week_starts(dice, kinds, weeks), lane)

  var moods = List<Mood>(), departures = List<Departure>(), wishes = [0, 0]
  for week in 0..weeks {
    for day in Weekday.all {
      var askers = List<Entrant>(), sitters = List<Entrant>()
      for index, kind in kinds {
        wishes[index] += luck.draw_moods(edit dice, kind, day, edit moods)[lane]
        for number, mood in moods {
          keeps = Int(mood.keeps[lane])
          ticket = Int(mood.ticket[lane])
          bytes = [
            ticket % 256,
            ticket / 256,
            min(keeps, 255),
            min(Int(mood.sits_below[lane]), keeps + 1),
          ]
          entrant = Entrant {
            mood: [u8(bytes[0]), u8(bytes[1]), u8(bytes[2]), u8(bytes[3])],
            family: u8(index * leavers.families + number),
          }

          if keeps < 65_535 { askers.push(entrant) }
          if mood.sits_below[lane] > 0 { sitters.push(entrant) }
        }
      }

      expect diary.askers(week, day) == askers
      expect diary.sitters(week, day) == sitters
    }

    luck.draw_departures(edit dice, kinds, edit departures)
    expect diary.leavers(week)
      == departures.filter(left => left.lane == lane).map(left => u8(left.family))
  }

  expect diary.wishes == wishes
}
