// What is making a noise in the hall: the band, the groups and any racket.
part of party

// Returns the racket that has been warned of and hasn't ended, and how things stand with it.
pub fn Party.racket(self) -> (Racket, Status)? {
  racket = try @schedule.current(@now)
  (racket, racket.status(@now, @floor.placement(:screen)))
}

spec fn Party.is_heard(self, racket: Racket) -> Bool {
  racket.starts <= @now < racket.starts + spec_minutes(40)
    and not racket.window.is_shut_by(@floor.placement(:screen))
}

spec fn Party.is_shutting_out(self) -> Bool {
  @schedule.rackets.any(
    racket => racket.starts <= @now < racket.starts + spec_minutes(40) and not @is_heard(racket)
  )
}

pub fn Party.soundscape(self) -> Soundscape {
  // A racket is heard just during its forty minutes, while its window isn't shut. It's then as loud
  // as a lively band at that window.
  claim (result.racket is not none) == @schedule.rackets.any(racket => @is_heard(racket))
  claim every racket in @schedule.rackets {
    if @is_heard(racket) {
      identical(result.racket, Source { cell: racket.window.cell, power: Volume.lively.power })
    }
  }

  // No racket takes the host by surprise.
  claim if result.racket is some(source) {
    @news.any(
      news => news.event is :racket_coming(racket)
        and racket.window.cell == source.cell
        and @now - news.time >= spec_minutes(10)
    )
  }

  band = Source { cell: @floor.placement(:band).middle, power: @volume.power }
  var groups = List<Source>()
  for spot, talk in @conversations {
    if @is_under_way(spot) { groups.push(Source { cell: spot, power: talk.voice.power }) }
  }

  racket = if @racket() is some((outside, :heard)) {
    Source { cell: outside.window.cell, power: Volume.lively.power }
  } else {
    none
  }

  Soundscape { band, racket, groups, screen: @floor.area(:screen) }
}
