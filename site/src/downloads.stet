// Giving the copyist a file.
import browser

// A disk takes names of up to 255 bytes. The browser needs some of those for ".crdownload" and for
// telling copies apart, and gives no file and no error if it runs out.
const longest_name = 210

pub fn hand_over(text: Str, name: Str) {
  proved require name.size <= longest_name

  Files.download(File([text], name))
}
