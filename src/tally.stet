// Decides which pictures count.
import ./setup { BrightnessRange, Counts }

pub data Picture {
  start: Duration,  // When the shutter opened.
  exposure: Duration,
  pointing: Int,
  brightness: Counts,
}

pub table Verdict | words: Str {
  accepted        | "accepted"
  too_dark        | "too dark"
  too_bright      | "too bright"
}

// The pictures that count for one filter of one camera.
pub type Tally {
  pub readonly allowed: BrightnessRange,
  pub readonly wanted: Size,
  pub readonly from_record: Size,  // How many of those wanted were taken by earlier runs.
  pub readonly accepted: List<Picture> = [],
  pub readonly rejected: Int = 0,
  pub readonly latest: Verdict? = none,  // On this run's latest picture.
}
  // A picture counts only if its measured brightness is within the allowed range.
  claim every picture in @accepted { @allowed.min <= picture.brightness <= @allowed.max }
  // Nobody is given a black or a saturated picture to calibrate with.
  claim every picture in @accepted { 0 < picture.brightness < 65_535 }
  claim @from_record + @accepted.size <= @wanted

pub fn Tally.new(allowed: BrightnessRange, wanted: Size, recorded: Size) -> Tally {
  Tally { allowed, wanted, from_record: min(recorded, wanted) }
}

pub fn Tally.missing(self) -> Size {
  claim result + @from_record + @accepted.size == @wanted

  @wanted - @from_record - @accepted.size
}

// Accepts or rejects a picture, and counts it either way.
pub fn Tally.judge(edit self, picture: Picture) -> Verdict {
  require @missing() > 0

  // A good picture is never thrown away, and none that was accepted earlier is lost.
  claim (result is :accepted) == (@allowed.min <= picture.brightness <= @allowed.max)
  claim @accepted == if result is :accepted { old @accepted + [picture] } else { old @accepted }
  claim @rejected == old @rejected + if result is :accepted { 0 } else { 1 }
  claim @allowed == old @allowed and @wanted == old @wanted and @from_record == old @from_record

  claim @latest == result and (result is :too_dark) == (picture.brightness < @allowed.min)

  verdict = verdict_on(picture.brightness, @allowed)
  @latest = verdict
  if verdict is :accepted { @accepted.push(picture) } else { @rejected += 1 }
  verdict
}

fn verdict_on(brightness: Counts, allowed: BrightnessRange) -> Verdict {
  if brightness < allowed.min { return :too_dark }
  if brightness > allowed.max { return :too_bright }
  :accepted
}
