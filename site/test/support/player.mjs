// What the scripts do as a player. chromium.mjs runs these functions in the page, before its own
// script, so they can't use anything else in this file.

export function storeSave(save) {
  localStorage.setItem("which-sock-ran", JSON.stringify(save))
}

// Gives the page a global `player`.
export function addPlayer() {
  async function waitFrames(count) {
    for (let i = 0; i < count; i++) await new Promise(requestAnimationFrame)
  }

  async function waitUntil(isDone) {
    while (!isDone()) await waitFrames(1)
  }

  function find(label) {
    const controls = [...document.querySelectorAll("button, input, [role=tab]")]
    return controls.find(control => (control.ariaLabel ?? control.textContent) === label)
  }

  // Presses the control once it's there, and waits for the page to answer. Returns how many
  // milliseconds that answer took.
  async function press(label, waitForAnswer = () => waitFrames(4)) {
    await waitUntil(() => find(label))
    const began = performance.now()
    find(label).click()
    await waitForAnswer()
    return Math.round(performance.now() - began)
  }

  window.player = { find, press, waitFrames, waitUntil }
}
