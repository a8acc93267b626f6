import ./pattern { Pattern, merging_detuning, merging_remainder }

// One pattern, with what each earlier recording showed of it, and the others that it may mix with.
pub data Track { sightings: List<Pattern?>, neighbors: List<Pattern> = [] }

pub fn Track.seen(self) -> List<Pattern> { @sightings.filter_map(sighting => copy sighting) }

pub fn Track.usual(self) -> Pattern { pattern.average(@seen()) }

// Says that the track's own sway, or a mix of it and its neighbors', is at its usual frequency.
pub fn Track.is_in_place(self, later: [Pattern]) -> Bool {
  usual = @usual()
  mixable = [usual] + @neighbors
  later.any(found => {
    found.detuning(usual) <= merging_detuning and found.unexplained_by(mixable) <= merging_remainder
  })
}
