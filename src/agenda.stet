// Decides which job is next. Whatever order the jobs finish in, the rendering is the same.
//
// Each input is read a band at a time. A band that all of them have read is solved, the solved
// bands are stitched in order, each complete piece is cut out, and the map follows behind.
import ./band { Layout }
import ./cutout { Cutout }
import ./fragments { SolvedBand }
import ./jobs { Bundle, Job, Outcome, Reading, Source }
import ./map { Mapper }
import ./outline { Outline }
import ./recovery { Recovery }
import ./stitcher { Stitcher }

// Room for one band of every input. When that's been solved, the slot goes on to a later band.
data Slot { band: Size, planes: List<List<u8>>, inputs_read: Size = 0 }

data Reader { source: Source?, next_band: Size = 0 }

// A source, the stitcher and the mapper are none while a job has them.
pub type Agenda {
  layout: Layout,
  readers: List<Reader>,
  slots: List<Slot>,
  solved: Map<Size, SolvedBand> = Map(),
  stitcher: Stitcher? = Stitcher(),
  bands_stitched: Size = 0,
  first_open_row: Size = 0,
  bundles: Deque<Bundle> = Deque(),
  uncut_tops: List<Size> = [],   // of those bundles, and of the ones that are being cut
  outlines: List<Outline> = [],  // these and the cutouts are waiting for the mapper
  cutouts: List<Cutout> = [],
  mapper: Mapper?,
}

// More slots take more memory, but let some inputs get further ahead of others.
pub fn Agenda.new(layout: Layout, take sources: List<Source>, slot_count: Size) -> Agenda {
  require slot_count > 0

  var readers = List<Reader>()
  for source in take sources { readers.push(Reader { source }) }
  slots = List.filled_by(slot_count, band => Slot { band, planes: List.filled(readers.size, []) })
  Agenda { layout, readers, slots, mapper: Mapper(layout) }
}

// Jobs that free memory come before those that fill it.
pub fn Agenda.next(edit self) -> Job? {
  @next_stitch() else @next_solve() else @next_map() else @next_cut() else @next_read()
}

fn Agenda.next_stitch(edit self) -> Job? {
  solved = try @solved.swap_remove(@bands_stitched)
  :stitch(@stitcher.take() else panic("the last band is stitched"), solved)
}

fn Agenda.next_solve(edit self) -> Job? {
  edit slot = @slots[try @slots.find_where(own => own.inputs_read == @readers.size)]
  slot.inputs_read = 0
  :solve(slot.band, slot.planes.take())
}

fn Agenda.next_map(edit self) -> Job? {
  end_band = min(@first_open_row, @uncut_tops.min() else @first_open_row) / @layout.rows
  if (try @mapper?.bands_drawn()) >= end_band { return none }
  :map(try @mapper.take(), @outlines.take(), @cutouts.take(), end_band)
}

fn Agenda.next_cut(edit self) -> Job? { :cut(try @bundles.pop_front()) }

fn Agenda.next_read(edit self) -> Job? {
  input = try @readers.find_min_by(reader => (reader.source is none, reader.next_band))
  band = @readers[input].next_band
  edit slot = @slots[band % @slots.size]
  if band != slot.band or band == @layout.band_count() { return none }
  source = try @readers[input].source.take()
  :read(Reading { input, band, source, planes: slot.planes[input].take() })
}

pub fn Agenda.record(edit self, take outcome: Outcome) {
  match take outcome {
    :read(Reading { input, band, source, planes }) => {
      @readers[input] = Reader { source, next_band: band + 1 }
      edit slot = @slots[band % @slots.size]
      slot.planes[input] = planes
      slot.inputs_read += 1
    }
    :solved(band, planes, solved, outline) => {
      @slots[band % @slots.size] = Slot { band: band + @slots.size, planes }
      @solved[band] = solved
      @outlines.push(outline)
    }
    :stitched(stitcher, bundles) => {
      @bands_stitched += 1
      @first_open_row = stitcher.first_open_row() else (@bands_stitched * @layout.rows)
      @stitcher = stitcher
      for bundle in take bundles {
        @uncut_tops.push(bundle.top)
        @bundles.push_back(bundle)
      }
    }
    :cut(top, cutouts) => {
      @uncut_tops.swap_remove(@uncut_tops.find(top) else panic("each bundle's top was noted"))
      @cutouts.append(cutouts)
    }
    :mapped(mapper) => @mapper = mapper
  }
}

pub fn Agenda.is_done(self) -> Bool { @mapper?.bands_drawn() == @layout.band_count() }

pub fn Agenda.take_recovery(edit self) -> Recovery {
  require @is_done()

  (@mapper.take() else panic("the map is done")).finish()
}
