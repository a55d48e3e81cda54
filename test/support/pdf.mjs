// Has Chromium print to a PDF, and reads it back. Set KEEP_PDF to a file's name to look at it.
import fs from "node:fs";
import zlib from "node:zlib";

export const papers = { "Letter": [8.5, 11], "A5 on its side": [8.27, 5.83] };

export async function printPages(tab, [paperWidth, paperHeight]) {
  const { data } = await tab.send("Page.printToPDF", { paperWidth, paperHeight });
  if (process.env.KEEP_PDF) fs.writeFileSync(process.env.KEEP_PDF, data, "base64");
  return readPages(Buffer.from(data, "base64").toString("latin1"));
}

// Gives each page's pieces of text, and the ends of its straight lines, which include the staves'.
// `y` is the height above the foot of the page. This only reads PDFs as Chromium writes them.
function readPages(pdf) {
  const objects = new Map([...pdf.matchAll(/^(\d+) 0 obj\n(.*?)\nendobj$/gms)].map(it => [it[1], it[2]]));
  const streamOf = (object, key) => {
    const body = objects.get(object.match(`/${key} (\\d+)`)[1]).match(/stream\n(.*)\nendstream/s)[1];
    return zlib.inflateSync(Buffer.from(body, "latin1")).toString("latin1");
  };

  return [...objects.values()].filter(it => it.startsWith("<</Type /Page\n")).map(page => {
    const fonts = new Map([...page.matchAll(/(\/F\d+) (\d+) 0 R/g)]
      .map(([, name, id]) => [name, readLetters(streamOf(objects.get(id), "ToUnicode"))]));
    const texts = [], lines = [], saved = [];
    let scale = 1, offset = 0, letters, size;
    for (const words of streamOf(page, "Contents").split("\n").map(line => line.split(" "))) {
      const height = y => offset + scale * y;
      switch (words.at(-1)) {
        case "q": saved.push([scale, offset]); break;
        case "Q": [scale, offset] = saved.pop(); break;
        case "cm": [scale, offset] = [scale * words[3], height(words[5])]; break;
        case "l": lines.push({ y: height(words[1]) }); break;
        case "Tf": [letters, size] = [fonts.get(words[0]), Math.abs(scale * words[1])]; break;
        case "Tm": texts.push({ text: "", y: height(words[5]), size }); break;
        case "Tj": for (const code of words.at(-2).match(/\w{4}/g)) texts.at(-1).text += letters[parseInt(code, 16)];
      }
    }

    return { texts, lines };
  });
}

// A font numbers its glyphs, and has a table of the letters that they stand for.
function readLetters(table) {
  const letters = [];
  for (const row of table.split("endcodespacerange")[1].matchAll(/^<(\w+)> (?:<(\w+)> )?<(\w{4})>$/gm)) {
    const [first, last, letter] = [row[1], row[2] ?? row[1], row[3]].map(hex => parseInt(hex, 16));
    for (let code = first; code <= last; code++) letters[code] = String.fromCharCode(letter + code - first);
  }

  return letters;
}
