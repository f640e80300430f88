// Fills the browser's storage, and leaves room for just so many more letters.
function fillStorage(room) {
  let filler = "";
  for (let size = 1 << 23; size >= 1; size /= 2) {
    try { localStorage.filler = filler + "x".repeat(size) } catch { continue }
    filler = localStorage.filler;
  }
  localStorage.filler = filler.slice(room);
}
