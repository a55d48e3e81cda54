// Giving the copyist a file, under a name that a disk takes.
import browser

// A disk takes names of up to 255 bytes. The browser needs some of those for ".crdownload" and for
// telling copies apart, and gives no file and no error if it runs out.
const longest_name = 210

// This much holds any 50 characters, and leaves room within `longest_name` for the ending.
const title_bytes_in_name = 200

pub fn json_name(title: Str) -> Text { "{title.first_bytes(title_bytes_in_name)}.json" }

pub fn hand_over(text: Str, name: Str) {
  proved require name.size <= longest_name

  Files.download(File([text], name))
}
