// Loaded before the page, this gives it an AudioContext whose output is kept and not played. The
// page's timers follow the recording's clock, so a busy machine records the same as an idle one.
{
  const rate = 22050
  const sliceFrames = 256
  let context, frames
  let isAwake = false, mayWake = false

  // As on a phone, it makes no sound until the page has woken it, which has to wait until a finger
  // has been lifted.
  window.AudioContext = class extends OfflineAudioContext {
    constructor() {
      super(2, frames, rate)
      context = this
    }
    get state() { return isAwake ? "running" : "suspended" }
    async resume() { isAwake ||= mayWake }
  }

  const nextFrame = () => new Promise(requestAnimationFrame)
  const timers = new Map()
  let now = 0, lastTimer = 1e6

  function takeOverClock() {
    const start = performance.now()
    performance.now = () => start + now
    window.clearTimeout = id => timers.delete(id)
    window.setTimeout = (run, delay = 0) => {
      timers.set(++lastTimer, { due: now + delay, run })
      return lastTimer
    }
  }

  // Each timer sees the time that it asked for, so that a chain of them doesn't drift.
  async function runTimersUntil(time) {
    for (;;) {
      const [id, timer] = [...timers].sort((a, b) => a[1].due - b[1].due)[0] ?? []
      if (!timer || timer.due > time) break
      timers.delete(id)
      now = timer.due
      timer.run()
      await nextFrame()
    }
    now = time
  }

  const controls = () => [...document.querySelectorAll("button, [role=slider]")]
  const labelOf = control => control.ariaLabel ?? control.textContent.trim()

  async function tap(control) {
    const finger = { bubbles: true, pointerId: 1, pointerType: "touch" }
    control.dispatchEvent(new PointerEvent("pointerdown", finger))
    await nextFrame()
    mayWake = true
    control.dispatchEvent(new PointerEvent("pointerup", finger))
    control.click()
    await nextFrame()
    await nextFrame()
  }

  async function use(label) {
    // A label such as "I play: Oboe" picks an option.
    if (label.includes(": ")) return choose(...label.split(": "))
    const found = controls().filter(control => labelOf(control) == label)
    if (found.length != 1) throw new Error(`${found.length} controls are called ${label}`)
    await tap(found[0])
  }

  // Taps every control as if it were the reader's first. For each that starts a tone, it gives the
  // label and whether the tone could be heard.
  window.tapEachFirst = async () => {
    frames = rate
    while (!document.querySelector("main")) await nextFrame()
    let hasTone
    OscillatorNode.prototype.start = () => { hasTone = true }
    OscillatorNode.prototype.stop = () => {}

    const sounding = []
    for (const control of controls()) {
      hasTone = isAwake = mayWake = false
      await tap(control)
      if (hasTone) sounding.push([labelOf(control), isAwake])
    }
    return sounding
  }

  // Taps each control at its time, in seconds, and gives the samples for the two ears.
  window.record = async (presses, seconds) => {
    frames = Math.round(seconds * rate)
    while (!document.querySelector("main")) await nextFrame()
    takeOverClock()
    async function catchUp(time) {
      await runTimersUntil(1000 * time)
      while (presses.length > 0 && presses[0][0] <= time) await use(presses.shift()[1])
    }

    await catchUp(0)
    if (!context) throw new Error("the page made no AudioContext")
    let problem
    for (let frame = sliceFrames; frame < frames; frame += sliceFrames) {
      context.suspend(frame / rate)
        .then(() => catchUp(frame / rate))
        .catch(error => problem ??= error)
        .then(() => OfflineAudioContext.prototype.resume.call(context))
    }

    const sound = await context.startRendering()
    if (problem) throw problem
    const ear = channel => Array.from(sound.getChannelData(channel), sample => isAwake ? sample : 0)
    return { rate, left: ear(0), right: ear(1) }
  }
}
