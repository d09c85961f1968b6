// Reads a carton's barcode from a blurry line of brightness samples.

pub module

must not panic

import ./label
import ./number { checksum_of }
import ./reader/blending { Blend, can_blend }
import ./reader/decoding { Sighting, decode_line, decode_trace, is_ranking_of, strongest_line }
import ./reader/joining { Pieces }
import ./reader/line { Line, Span, has_room, resample }
import ./reader/looks { looks_of }
import ./reader/pieces { Piece, find_piece }
import ./reader/recognizing { GuardCount, guards_in_view }
import ./reader/repeats { History }
import ./reader/trellis { Ranking }
import ./reader/upright { Upright, upright }

pub type Digit = number.Digit
pub type Number = number.Number
pub type Serial = number.Serial

// Returns a number's label as 166 equally wide modules, quiet zones included. A dark one is true.
pub fn modules_of(number: Number) -> List<Bool> { label.modules_of(number) }

// The longest trace that fits the workspace.
pub const max_samples = line.max_samples

pub data TraceTooLong { size: Size }

TraceTooLong is Shown {
  fn text(self) -> Text {
    "a trace can have {max_samples} samples, but this one has {@size}"
  }
}

// Each clear digit that tells the best number from the runner-up is worth 300 to 500, and two valid
// numbers differ in at least two. A requirement can't be 0, since that would accept either side of
// a tie.
pub type Margin = Int where it >= 1

pub const default_margin: Margin = 500

// How many scans a carton may have before a reader gives up on it.
pub type ScanLimit = Int where it >= 1

// `scan_count` is how many scans were combined to give it.
pub data Reading { number: Number, margin: Margin, scan_count: Int }

// `too_close` has the margin that fell short. With `end_missing` the margin was enough, but only
// one guard was in view, so the digits may be a place out. The number is left out of both, so that
// nobody acts on it. Only a reader that joins pieces gives the next two: `partial` for a piece that
// can't be joined yet, and `mixed_labels` once two of a carton's pieces have disagreed. `gave_up`
// takes the place of a scan's own reason when it reaches a reader's scan limit.
pub type Reason = no_label | too_close(Int) | end_missing | partial | mixed_labels | gave_up

pub type Verdict = read(Reading) | unread(Reason)

// Reads one scan, in either direction. A sample is 0 for black, and 255 for white.
pub fn read_scan(samples: [u8], required_margin: Margin = default_margin) -> Verdict
    fails TraceTooLong {
  claim fails == (samples.size > max_samples)
  claim if succeeds { is_trustworthy(result, required_margin) }

  // A verdict is about a stretch of this trace. Which stretch is the label is only tested.
  claim if succeeds and result is not :unread(:no_label) {
    any span: Span {
      has_room(span, samples.size)
        and is_verdict_on(resample(turned(samples), span), result, required_margin, 1)
    }
  }

  // A number with both guards and enough of a lead between the strongest marks is always read.
  claim if succeeds and strongest_line(turned(samples)) is some(marked) {
    ranking = decode_line(marked).ranking
    if is_enough(ranking, max(required_margin, default_margin)) {
      result is :read(reading) and reading.number == ranking.best
    }
  }

  claim never allocates
  claim terminates

  if samples.size > max_samples { fail TraceTooLong { size: samples.size } }
  verdict_on(decode_trace(upright(samples)), required_margin)
}

// Reads one carton at a time, from as many scans as it takes. Its size is fixed.
pub type Reader {
  pub readonly required_margin: Margin,
  pub readonly joins_pieces: Bool,
  pub readonly scan_limit: ScanLimit?,
  memory: Memory,
}
  // The scans that it keeps aren't enough for a read.
  claim if is_judged(@memory.blend, @required_margin) {
    not is_enough(decode_line(@memory.blend.mean).ranking, @required_margin)
  }

  claim verdict_on_pieces(@memory.pieces, @required_margin) is not some(:read(_))
  claim @joins_pieces or identical(@memory.pieces, Pieces.new())

  // Every scan that it keeps was counted, and the limit leaves room for one more.
  claim if @scan_limit is some(limit) {
    max(@memory.blend.scan_count(), @memory.pieces.count()) <= @memory.tally.count < limit
  } else {
    identical(@memory.tally, History.new())
  }

// With `joins_pieces`, it also reads a carton from scans that each show only one end of its label.
// With a `scan_limit`, it gives up on a carton that's still unread after that many scans. Those
// that have no label, are too long or are exact repeats aren't counted.
pub fn Reader.new(
  required_margin: Margin = default_margin,
  joins_pieces: Bool = false,
  scan_limit: ScanLimit? = none,
) -> Reader {
  claim result.required_margin == required_margin and result.joins_pieces == joins_pieces
  claim result.scan_limit == scan_limit

  Reader { required_margin, joins_pieces, scan_limit, memory: Memory {} }
}

// Reads the scan alone if it can, and otherwise together with this carton's earlier scans, which
// may have run in either direction. Once a carton is read or given up on, its scans are forgotten.
pub fn Reader.add_scan(edit self, samples: [u8]) -> Verdict fails TraceTooLong {
  claim fails == (samples.size > max_samples)
  claim if fails { identical(self, old self) }
  claim if succeeds and result is :unread(:no_label) { identical(self, old self) }
  claim if succeeds { is_trustworthy(result, @required_margin) }
  claim @required_margin == old @required_margin and @joins_pieces == old @joins_pieces
  claim @scan_limit == old @scan_limit

  // A read forgets the carton's scans, and so does giving up.
  claim if succeeds and result is :read(_) | :unread(:gave_up) {
    identical(self, Reader.new(@required_margin, @joins_pieces, @scan_limit))
  }

  spec piece = if samples.size <= max_samples { (old self).piece_in(samples) } else { none }
  spec pieces = if piece is some(found) {
    (old @memory.pieces).plus(found)
  } else {
    old @memory.pieces
  }

  // Pieces only change the verdict if they're mixed, or if this is one and isn't read without them.
  claim if succeeds and result is not :unread(:gave_up) {
    if pieces.are_mixed()
        and (piece is not none
          or read_scan(samples, @required_margin) is :unread(:too_close(_) | :end_missing)) {
      result == :unread(:mixed_labels)
    } else {
      whole = (old self).verdict_without_pieces(samples)
      if piece is not none and whole is :unread(reason) {
        is_verdict_on_piece(pieces, result, reason, @required_margin)
      } else {
        result == whole
      }
    }
  }

  claim if succeeds and not @joins_pieces and result is not :unread(:gave_up) {
    result == (old self).verdict_without_pieces(samples)
  }

  // Until it starts over, every piece is kept. So is every scan that can be combined, and no other.
  claim if succeeds and result is :unread(reason) and reason is not :gave_up {
    identical(@memory.pieces, pieces)
      and identical(
        @memory.blend,
        if pieces.are_mixed() {
          old @memory.blend
        } else {
          (old self).blend_with(samples) else old @memory.blend
        },
      )
  }

  // No reading rests on more scans than the limit.
  claim if succeeds and result is :read(reading) and @scan_limit is some(limit) {
    reading.scan_count <= limit
  }

  // It gives up on just the scan that reaches the limit. Any other unread one adds at most 1.
  claim if succeeds and result is :unread(reason) and reason is not :no_label {
    count = old @memory.tally.count + if (old self).counts(samples) { 1 } else { 0 }
    if @scan_limit is some(limit) and count == limit {
      reason is :gave_up
    } else {
      reason is not :gave_up and @memory.tally.count == count
    }
  }

  claim never allocates
  claim terminates

  if samples.size > max_samples { fail TraceTooLong { size: samples.size } }
  trace = upright(samples)
  sighting = decode_trace(trace)
  var verdict = verdict_on(sighting, @required_margin)
  wants_piece = @joins_pieces and verdict is :unread(_)
  found = if wants_piece { find_piece(trace, sighting is not none) } else { none }
  if sighting is none and found is none { return verdict }

  kept_before = @memory.kept_count()
  if verdict is :unread(reason) {
    verdict = @memory.combine(trace, sighting, found, reason, @required_margin)
  }

  if verdict is :unread(_) and @scan_limit is some(limit) {
    @memory.count(trace, was_kept: @memory.kept_count() > kept_before)
    if @memory.tally.count == limit { verdict = :unread(:gave_up) }
  }

  if verdict is :read(_) | :unread(:gave_up) { @memory.clear(@joins_pieces, @scan_limit) }
  verdict
}

// Forgets the scans so far. Call this between cartons, or two cartons' scans may be combined.
pub fn Reader.next_carton(edit self) {
  claim identical(self, Reader.new(old @required_margin, old @joins_pieces, old @scan_limit))

  @memory.clear(@joins_pieces, @scan_limit)
}

// All that a reader knows of the carton that it's reading.
data Memory {
  blend: Blend = Blend.new(),
  pieces: Pieces = Pieces.new(),
  // The scans that count toward a limit.
  tally: History = History.new(),
}

// A part that the reader's settings leave unused is still new, so no time is spent on it.
fn Memory.clear(edit self, joins_pieces: Bool, scan_limit: ScanLimit?) {
  @blend = Blend.new()
  if joins_pieces { @pieces = Pieces.new() }
  if scan_limit is not none { @tally = History.new() }
}

// Keeps what it can of a scan that's unread alone for `own_reason`, and returns the scan's verdict
// together with the earlier ones. A reading from the average comes before one from the pieces.
fn Memory.combine(
  edit self,
  trace: Upright,
  sighting: Sighting?,
  piece: Piece?,
  own_reason: Reason,
  required_margin: Margin,
) -> Verdict {
  proved require identical(sighting, decode_trace(trace))

  if piece is some(found) { @pieces.add(found) }
  if @pieces.are_mixed() { return :unread(:mixed_labels) }

  var verdict = Verdict.unread(own_reason)
  if sighting is some(seen) and can_combine(seen, trace) {
    @blend.add(seen.decoded, looks_of(seen, trace))
    verdict = verdict_on_blend(@blend, required_margin) else verdict
  }

  if piece is none or verdict is :read(_) { return verdict }
  if verdict is :unread(:no_label) { verdict = :unread(:partial) }
  verdict_on_pieces(@pieces, required_margin) else verdict
}

fn Memory.kept_count(self) -> Int { @blend.scan_count() + @pieces.count() }

// A repeat isn't counted unless it was kept. The blend can forget a scan before the tally does, and
// a reading may then rest on its repeat.
fn Memory.count(edit self, trace: Upright, was_kept: Bool) {
  proved require @tally.count < Int.max_value()

  fingerprint = trace.fingerprint()
  if was_kept or not @tally.has(fingerprint) { @tally.add(fingerprint) }
}

fn verdict_on(sighting: Sighting?, required_margin: Margin) -> Verdict {
  seen = sighting else return :unread(:no_label)
  ranking = seen.decoded.ranking
  judge(ranking, guards_in_view(ranking), required_margin, scan_count: 1)
}

// Returns none if the average gets no verdict, and the scan is to keep its own.
fn verdict_on_blend(blend: Blend, required_margin: Margin) -> Verdict? {
  claim (result is not none) == is_judged(blend, required_margin)
  claim if result is some(verdict) {
    is_verdict_on(blend.mean, verdict, required_margin, blend.scan_count())
      and is_trustworthy(verdict, required_margin)
      and (verdict is :read(_)) == is_enough(decode_line(blend.mean).ranking, required_margin)
  }

  if blend.scan_count() <= 1 { return none }
  ranking = decode_line(blend.mean).ranking
  guard_count = guards_in_view(ranking)
  if guard_count == 0 { return none }
  verdict = judge(ranking, guard_count, required_margin, blend.scan_count())
  if verdict is :read(_) and not blend.poll.allows(ranking.best.digits) { none } else { verdict }
}

// Returns none if they can't be joined. If they can, they've shown both guards.
fn verdict_on_pieces(pieces: Pieces, required_margin: Margin) -> Verdict? {
  judge(try pieces.joined(), guard_count: 2, required_margin, pieces.count())
}

fn judge(
  ranking: Ranking,
  guard_count: GuardCount,
  required_margin: Margin,
  scan_count: Int,
) -> Verdict {
  claim follows_from(ranking, guard_count, result, required_margin, scan_count)

  margin = ranking.runner_up_cost - ranking.cost
  if margin < required_margin { return :unread(:too_close(margin)) }
  if guard_count < 2 { return :unread(:end_missing) }
  :read(Reading { number: ranking.best, margin, scan_count })
}

// Of two labels, the next scan may choose the other, and their average could spell a third number.
fn can_combine(sighting: Sighting, trace: Upright) -> Bool {
  require sighting.candidate.span.end <= trace.size

  can_blend(sighting.decoded) and sighting.is_alone_in(trace)
}

// The rest of this file defines the terms that the claims use.

// Whether the average gets a verdict. It needs two scans and a guard in view, and any number that
// it would give has to be one that the scans allow.
spec fn is_judged(blend: Blend, required_margin: Margin) -> Bool {
  ranking = decode_line(blend.mean).ranking
  blend.scan_count() > 1
    and guards_in_view(ranking) > 0
    and (blend.poll.allows(ranking.best.digits) or not is_enough(ranking, required_margin))
}

// A scan gets its own verdict, unless it's unread and can be combined with another. The verdict is
// then about their average, if that gets one.
spec fn Reader.verdict_without_pieces(self, samples: [u8]) -> Verdict {
  require samples.size <= max_samples

  claim if @blend_with(samples) is some(blend) and is_judged(blend, @required_margin) {
    is_verdict_on(blend.mean, result, @required_margin, blend.scan_count())
  } else {
    result == read_scan(samples, @required_margin)
  }

  alone = verdict_on(decode_trace(upright(samples)), @required_margin)
  blend = @blend_with(samples) else return alone
  verdict_on_blend(blend, @required_margin) else alone
}

// The piece that the scan shows, or none if the reader has no use for one.
spec fn Reader.piece_in(self, samples: [u8]) -> Piece? {
  require samples.size <= max_samples

  sighting = decode_trace(upright(samples))
  if not @joins_pieces or verdict_on(sighting, @required_margin) is :read(_) { return none }
  find_piece(upright(samples), sighting is not none)
}

// Once they can be joined, the verdict has the pieces' best number, or withholds it, as its lead
// calls for. Until then a piece is partial, unless it has a reason of its own.
spec fn is_verdict_on_piece(
  pieces: Pieces,
  verdict: Verdict,
  own: Reason,
  required_margin: Margin,
) -> Bool {
  ranking =
    pieces.joined() else return verdict == :unread(if own is :no_label { :partial } else { own })
  follows_from(ranking, 2, verdict, required_margin, pieces.count())
}

// The carton's scans with this one, or none if it isn't to be combined.
spec fn Reader.blend_with(self, samples: [u8]) -> Blend? {
  require samples.size <= max_samples

  sighting = try decode_trace(upright(samples))
  decoded = sighting.decoded
  if is_enough(decoded.ranking, @required_margin) or not can_combine(sighting, upright(samples)) {
    return none
  }

  @memory.blend.plus(decoded, looks_of(sighting, upright(samples)))
}

// Whether an unread scan with a label or a piece counts toward a limit. Only a repeat that isn't
// kept doesn't.
spec fn Reader.counts(self, samples: [u8]) -> Bool {
  require samples.size <= max_samples

  pieces = if @piece_in(samples) is some(piece) {
    @memory.pieces.plus(piece)
  } else {
    @memory.pieces
  }

  blend = if pieces.are_mixed() { @memory.blend } else { @blend_with(samples) else @memory.blend }
  @scan_limit is not none
    and (not @memory.tally.has(upright(samples).fingerprint())
      or pieces.count() > @memory.pieces.count()
      or blend.scan_count() > @memory.blend.scan_count())
}

// Whether the two differ in nothing but their limits and their counts.
internal spec fn Reader.keeps_the_same_as(self, other: Reader) -> Bool {
  @required_margin == other.required_margin
    and @joins_pieces == other.joins_pieces
    and identical(@memory.blend, other.memory.blend)
    and identical(@memory.pieces, other.memory.pieces)
}

// Whether the scan is among those that are kept, or can't be combined anyway. If it's one that a
// limit counts, it has been counted.
internal spec fn Reader.has_nothing_to_learn_from(self, samples: [u8]) -> Bool {
  require samples.size <= max_samples

  is_seen = decode_trace(upright(samples)) is not none or @piece_in(samples) is not none
  if is_seen and @scan_limit is not none and not @memory.tally.has(upright(samples).fingerprint()) {
    return false
  }

  if @piece_in(samples) is some(piece) and not @memory.pieces.remembers(piece) { return false }
  sighting = decode_trace(upright(samples)) else return true
  decoded = sighting.decoded
  not is_enough(decoded.ranking, @required_margin)
    and (@memory.pieces.are_mixed()
      or not can_combine(sighting, upright(samples))
      or @memory.blend.remembers(decoded))
}

// How many scans are combined, kept as pieces or counted, whichever is most.
internal spec fn Reader.scan_count(self) -> Int {
  max(max(@memory.blend.scan_count(), @memory.pieces.count()), @memory.tally.count)
}

// What it takes for a number to be given.
spec fn is_enough(ranking: Ranking, required_margin: Margin) -> Bool {
  ranking.runner_up_cost - ranking.cost >= required_margin and guards_in_view(ranking) == 2
}

spec fn is_trustworthy(verdict: Verdict, required_margin: Margin) -> Bool {
  :read(reading) = verdict else return true
  checksum_of(reading.number.digits) == 0 and reading.margin >= required_margin
}

// Whether the line has a guard in view, and the verdict has its best number, or withholds it, as
// its guards and its lead over the runner-up call for.
spec fn is_verdict_on(
  scanned: Line,
  verdict: Verdict,
  required_margin: Margin,
  scan_count: Int,
) -> Bool {
  guard_count = guards_in_view(decode_line(scanned).ranking)
  guard_count > 0 and any ranking: Ranking {
    is_ranking_of(ranking, scanned)
      and follows_from(ranking, guard_count, verdict, required_margin, scan_count)
  }
}

// The guards are counted apart from the ranking, since `is_ranking_of` says nothing of its steps.
spec fn follows_from(
  ranking: Ranking,
  guard_count: GuardCount,
  verdict: Verdict,
  required_margin: Margin,
  scan_count: Int,
) -> Bool {
  lead = ranking.runner_up_cost - ranking.cost
  match verdict {
    :read(reading) => lead >= required_margin
      and guard_count == 2
      and reading.number == ranking.best
      and reading.margin == lead
      and reading.scan_count == scan_count
    :unread(:too_close(margin)) => lead < required_margin and margin == lead
    :unread(:end_missing) => lead >= required_margin and guard_count < 2
    :unread(:no_label | :partial | :mixed_labels | :gave_up) => false
  }
}

// The trace, or its reverse.
spec fn turned(samples: [u8]) -> [u8] {
  require samples.size <= max_samples

  upright(samples).samples[..samples.size]
}
