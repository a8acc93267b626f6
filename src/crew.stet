// Surveys recordings on all cores. Each file is cut into pieces, which the cores take in order, so
// only a few files are in memory at once. Whichever core finishes a file's last piece goes on to
// find its patterns, while the others begin the next file.
import cores
import ./source { Piece, Source }
import ./survey { Survey }

// The pieces of one file that have come in. Those from `wanted` on can't be used.
data Pile { pieces: List<Piece?>, wanted: Size, waiting: Size }

// `failed` is the first file that couldn't be surveyed. Those after it needn't be.
type Piles { piles: List<Pile>, failed: Size }

locked port Shelf = Piles { is_wanted, put, give_up }

data Job { file: Size, piece: Size }

fn Pile.new(count: Size) -> Pile {
  Pile { pieces: List.filled_by(count, _ => none), wanted: count, waiting: count }
}

fn Piles.is_wanted(self, job: Job) -> Bool {
  job.file < @failed and job.piece < @piles[job.file].wanted
}

// Returns all of the file's pieces, if this is the last to come.
fn Piles.put(edit self, job: Job, take piece: Piece?) -> List<Piece?>? {
  edit pile = @piles[job.file]
  if piece is some(it) and not it.can_be_followed() {
    pile.wanted = min(pile.wanted, job.piece + 1)
  }

  pile.pieces[job.piece] = piece
  pile.waiting -= 1
  if pile.waiting == 0 and job.file < @failed { replace(edit pile.pieces, []) } else { none }
}

fn Piles.give_up(edit self, file: Size) { @failed = min(@failed, file) }

// A survey is none if anything went wrong with that file, and may be if it did with an earlier one.
// A piece doesn't know its line numbers, so the caller finds the reason with `Source.survey`.
pub fn survey_all(sources: [Source], piece_bytes: Size = 1 << 22) -> List<Survey?> {
  var jobs = List<Job>(), piles = List<Pile>()
  for file, it in sources {
    count = it.piece_count(piece_bytes)
    for piece in 0..count { jobs.push(Job { file, piece }) }
    piles.push(Pile.new(count))
  }

  var surveys = List<Survey?>.filled(sources.size, none)
  with Shelf = Piles { piles, failed: sources.size } {
    results = cores.map(jobs, job => {
      work_on(sources[job.file], job, piece_bytes) catch _ {
        Shelf.give_up(job.file)
        none
      }
    })

    for i, job in jobs {
      if results[i] is some(found) { surveys[job.file] = found }
    }
  }

  surveys
}

fn work_on(file: Source, job: Job, piece_bytes: Size) -> Survey? {
  piece = if Shelf.is_wanted(job) { file.piece(job.piece, piece_bytes) } else { none }
  file.survey_from(try Shelf.put(job, piece))
}
