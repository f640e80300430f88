// What the scripts work the page with, and read it back by.

async function until(condition) {
  for (const deadline = performance.now() + 30_000; !await condition();) {
    if (performance.now() > deadline) throw new Error(`This never came true: ${condition}`);
    await new Promise(go => setTimeout(go, 10));
  }
}

function freeze(milliseconds) {
  for (const end = performance.now() + milliseconds; performance.now() < end;);
}

function press(label) {
  [...document.querySelectorAll("button")].find(button => button.textContent == label).click();
}

function isPaused() {
  return document.querySelector(".go").textContent == "Row";
}

function warning() {
  return document.querySelector(".alert")?.textContent ?? null;
}

function stepsInked() {
  return document.querySelector(".ink .line").getAttribute("d").split("L").length - 1;
}

// Each edit is to a seat that the pulse won't reach in three seconds, and each freeze lasts two steps.
async function editAndFreeze() {
  await until(() => document.querySelector(".pulse"));
  for (let seat = 40; seat < 46; seat++) {
    document.querySelector(`#rower-left-${seat}`).click();
    freeze(300);
    await new Promise(go => setTimeout(go, 50));
  }
}
