// Draws a design's sheets on all cores, and saves them.
//
// Several inks are drawn together, so that each strip's outlines are traced once. Each core takes
// the next band of rows, and writes it to its place in each ink's unfinished file.
import cores
import file_changes { PendingFile, SaveOptions }
import io
import system { FileId }
import tasks
import ./adler { Adler }
import ./cover { Cover }
import ./design { Design, Ink }
import ./leftovers
import ./png { Encoder, band_rows }
import ./press { Press }
import ./sheet_name
import ./tile { side }
import ./turns

// This limits the files that are open, and the room that unfinished ones take on the disk.
const inks_at_a_time = 8

// A sync waits for the disk, so another thread does them while the rows are still being drawn.
// Otherwise the disk would only start once they all were.
const usual_bytes_per_sync = 16 << 20

// An ink's sheet, while it's being written.
type Output { press: Press, file: FileId, name: Text }

port type Tally { bands: Size, checksums: List<Adler>, started: Size = 0, finished: Size = 0 }

// Returns the next band that nobody has started.
fn Tally.start_band(edit self) -> Size? {
  if @started == @bands { return none }
  @started += 1
  @started - 1
}

// Takes the band's checksum for each ink.
fn Tally.finish_band(edit self, checksums: [Adler]) {
  for at, checksum in checksums { @checksums[at].join(checksum) }
  @finished += 1
}

fn Tally.finished_bands(self) -> Size { @finished }

fn Tally.checksum(self, ink: Size) -> Adler { @checksums[ink] }

locked port Progress = Tally { start_band, finish_band, finished_bands, checksum }

fn Output.write_at(self, at: Size, bytes: [u8]) {
  @file.write_at(at, bytes) catch reason { fail io.Error { path: @name, reason } }
}

fn Output.sync(self) {
  @file.sync() catch reason { fail io.Error { path: @name, reason } }
}

fn draw_bands(artwork: Design, encoder: Encoder, outputs: [Output]) {
  (width, height) = (encoder.width, encoder.height)
  stride = press.words_per_row(width)
  header_size = encoder.start().size
  var cover = Cover(artwork.layers), bytes = List<u8>()
  var words = List.filled(stride * min(side, height), u32(0))
  while Progress.start_band() is some(number) {
    top = number * band_rows
    bottom = min(top + band_rows, height)
    var bands = List.filled(outputs.size, encoder.band(top, bottom - top))
    var place = header_size + encoder.bands_size(top)
    for y in top..bottom by side {
      edit strip = words[..stride * min(side, bottom - y)]
      for at, output in outputs {
        output.press.draw_strip(width, y, edit cover, edit strip)
        bands[at].encode(strip, edit bytes)
        output.write_at(place, bytes)
      }

      place += bytes.size
    }

    Progress.finish_band(bands.map(band => band.checksum))
    if tasks.is_canceled() { return }
  }
}

// Syncs the files each time that `step` more bands are written, until they all are.
fn keep_syncing(outputs: [Output], bands: Size, step: Size) {
  var synced = 0
  while not tasks.is_canceled() {
    finished = Progress.finished_bands()
    if finished == bands { return }
    if finished < synced + step {
      _ = tasks.sleep(1ms)
      continue
    }

    synced = finished
    for output in outputs { output.sync() }
  }
}

fn write_outputs(artwork: Design, outputs: [Output], bytes_per_sync: Size) {
  encoder = Encoder {
    width: artwork.sheet.width,
    height: artwork.sheet.height,
    dpi: artwork.sheet.dpi,
  }

  bands = encoder.height.ceil_div(band_rows)
  step = bytes_per_sync.ceil_div(outputs.size * encoder.bands_size(band_rows))
  drawers = min(min(cores.count(), bands), cores.most_threads)
  header = encoder.start()
  ending_at = header.size + encoder.bands_size(encoder.height)
  for output in outputs { output.write_at(0, header) }
  with Progress = Tally { bands, checksums: List.filled(outputs.size, Adler {}) } {
    cores.each(drawers + Int(step < bands), thread => {
      if thread < drawers {
        draw_bands(artwork, encoder, outputs)
      } else {
        keep_syncing(outputs, bands, step)
      }
    })

    for at, output in outputs {
      output.write_at(ending_at, encoder.finish(Progress.checksum(at)))
    }
  }
}

// Opens a file for each ink that isn't `pending` yet, and then writes them all and puts each in
// place. It's recursive because a file stays open only for the length of a call.
fn save_together(
  artwork: Design,
  inks: [Ink],
  folder: io.Folder,
  pending: List<PendingFile>,
  bytes_per_sync: Size,
) {
  if inks.get(pending.size) is some(ink) {
    (name, options) = (sheet_name.of_ink(ink.name), SaveOptions { mode: 0o666 })
    return file_changes.with_uncommitted_file_in(folder, name, options, file => {
      var more = copy pending
      more.push(file)
      save_together(artwork, inks, folder, more, bytes_per_sync)
    })
  }

  outputs = List.filled_by(inks.size, at => Output {
    press: Press(inks[at].plate),
    file: pending[at].file,
    name: folder.name_of(sheet_name.of_ink(inks[at].name)),
  })

  write_outputs(artwork, outputs, bytes_per_sync)

  // A full or failing disk may only say so at a sync, so all are synced before any is put in place.
  for output in outputs { output.sync() }
  for file in pending { file.commit_unsynced() }
  folder.sync() catch io.Error { reason: :unsupported, .. } {
    // A folder that can't be listed can't be synced, but most disks sync a name with its file.
    for output in outputs { output.sync() }
  }
}

// Waits until no other run is writing to the folder.
pub fn save(artwork: Design, folder: io.Folder, bytes_per_sync: Size = usual_bytes_per_sync) {
  turn = turns.wait_for_turn(folder)

  // This comes first, since the new sheets may need the room.
  if turn is not none { leftovers.clear(folder) }
  for inks in artwork.inks.chunks(inks_at_a_time) {
    save_together(artwork, inks, folder, [], bytes_per_sync)
  }
}
