#!/usr/bin/env node
// Measures the contrast of every enabled button's label, with the pointer on it and off it.
import assert from 'node:assert/strict'
import { launch, serve } from './chromium.mjs'
import { states } from './states.mjs'

// This runs in the page, and returns the least contrast of any word or icon on a button.
function contrastOf(selector, index) {
  const button = document.querySelectorAll(selector)[index]
  for (const it of document.getAnimations()) if (it.effect.getTiming().iterations === 1) it.finish()

  // A canvas does the mixing, since it reads every way of writing a color.
  const pen = new OffscreenCanvas(1, 1).getContext('2d', { willReadFrequently: true })
  function paint(color, opacity) {
    Object.assign(pen, { fillStyle: color, globalAlpha: opacity }).fillRect(0, 0, 1, 1)
    const [r, g, b] = [...pen.getImageData(0, 0, 1, 1).data]
      .map(it => it / 255)
      .map(it => it <= 0.04045 ? it / 12.92 : ((it + 0.055) / 1.055) ** 2.4)
    return 0.2126 * r + 0.7152 * g + 0.0722 * b + 0.05
  }

  const isLabel = it =>
    it.matches('svg:not(:has(text))') || [...it.childNodes].some(node => node instanceof Text && node.data.trim())
  const labels = [button, ...button.querySelectorAll('*')].filter(it => isLabel(it) && it.checkVisibility())
  return Math.min(...(labels.length ? labels : [button]).map(label => {
    const layers = []
    for (let it = label; it; it = it.parentElement) layers.unshift(getComputedStyle(it))
    let opacity = 1, behind = paint('white', 1)
    for (const layer of layers) behind = paint(layer.backgroundColor, opacity *= layer.opacity)

    // A wedge's letter is drawn on its snow.
    const isLetter = label.matches('text')
    if (isLetter) behind = paint(getComputedStyle(button.querySelector('.face')).fill, opacity)
    const front = paint(layers.at(-1)[isLetter ? 'fill' : 'color'], opacity)
    return Math.max(front / behind, behind / front)
  }))
}

// Returns the button's name and its middle, or nothing if it isn't shown.
function bringIntoView(selector, index) {
  const button = document.querySelectorAll(selector)[index]
  if (!button.checkVisibility()) return
  button.scrollIntoView({ block: 'nearest', behavior: 'instant' })
  const { x, y, width, height } = button.getBoundingClientRect()
  return { name: button.ariaLabel ?? button.textContent, x: x + width / 2, y: y + height / 2 }
}

async function findFaint(tab, selector) {
  const faint = []
  for (const index of (await tab.texts(selector)).keys()) {
    const button = await tab.run(bringIntoView, selector, index)
    if (!button) continue
    for (const [where, { x, y }] of [['off', { x: 0, y: 0 }], ['on', button]]) {
      await tab.send('Input.dispatchMouseEvent', { type: 'mouseMoved', x, y })
      const contrast = await tab.run(contrastOf, selector, index)
      if (!(contrast >= 4.5)) faint.push(`${button.name} has ${contrast.toFixed(1)} with the pointer ${where} it`)
    }
  }

  return faint
}

const tab = await launch(await serve())
await tab.resize(1280, 800)
const faint = new Set()
for await (const _ of states(tab)) {
  const within = (await tab.texts('dialog[open]')).length > 0 ? 'dialog[open]' : 'body'
  for (const it of await findFaint(tab, `${within} button:enabled:not([aria-disabled=true])`)) faint.add(it)
}

assert.deepEqual([...faint], [])

// The last of those states is a failed save.
assert.deepEqual(await tab.texts('[role=alert] button'), ['Dismiss'])
await tab.press('Dismiss')
await tab.until(() => !document.body.textContent.includes("couldn't be saved"))
await tab.kill()
