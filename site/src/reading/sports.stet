// Tells cycling from other sports by its name. A name may be neither, as "commute" is.
import ./words { words_in }

const cycling: List<Text> = ["ride", "cycl", "bik", "mtb", "bmx", "velo"]

const other_sports: List<Text> = [
  "running", "walk", "walking", "hike", "hiking", "swim", "swimming", "row", "rowing", "kayaking",
  "canoeing", "sail", "sailing", "ski", "skiing", "snowboard", "snowboarding", "snowshoe", "skate",
  "skating",
]

pub fn is_cycling(name: Str) -> Bool {
  lower = name.lower_ascii()
  if is_other_mount(name) { return false }
  lower is "road" | "gravel" or cycling.any(part => lower.contains(part))
}

// A "school run" or a "café run" is a ride, so only a runner's kinds of run are listed.
pub fn is_other_sport(name: Str) -> Bool {
  words = words_in(name)
  is_other_mount(name)
    or words.join(" ") is "run" | "trail run" | "virtual run" | "workout"
    or (other_sports.has(words.last() else "") and not is_cycling(name))
}

pub fn is_indoor_sport(name: Str) -> Bool {
  lower = name.lower_ascii()
  lower.contains("indoor") or lower.contains("virtual")
}

fn is_other_mount(name: Str) -> Bool {
  (words_in(name).first() else "") is "motorcycle" | "motorcycling" | "motorbike" | "horse"
    | "horseback"
}
