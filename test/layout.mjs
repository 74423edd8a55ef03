#!/usr/bin/env node
// Measures every state of the page on screens from 320 px wide and 200 px high.
import assert from 'node:assert/strict'
import { readFileSync } from 'node:fs'
import { launch, serve } from './chromium.mjs'
import { states } from './states.mjs'

// These are real screens, and both sides of each size at which the style sheets change.
const widths = [320, 390, 427, 479, 480, 559, 560, 599, 600, 639, 640, 899, 900, 1280]
const heights = [200, 280, 360, 361, 540, 541, 844]

// style.css names all of those sizes, so one that's added there can't be left out here.
const limits = readFileSync('site/style.css', 'utf8').matchAll(/\((min|max)-(width|height): (\d+)px\)/g)
for (const [query, bound, side, size] of limits) {
  const bothSides = [Number(size), Number(size) + (bound === 'min' ? -1 : 1)]
  const tried = side === 'width' ? widths : heights
  assert(bothSides.every(it => tried.includes(it)), `${query} isn't tried on both sides`)
}

// This runs in the page, and returns what's wrong with it.
function findFaults() {
  const faults = []
  const all = (selector, within = document) =>
    [...within.querySelectorAll(selector)].filter(it => it.checkVisibility({ visibilityProperty: true }))
  const name = it => it.ariaLabel ?? it.textContent
  const overlap = (a, b) =>
    Math.min(a.right, b.right) - Math.max(a.left, b.left) > 0.5
      && Math.min(a.bottom, b.bottom) - Math.max(a.top, b.top) > 0.5

  // Only a dialog's own controls can be used while it's open.
  const front = document.querySelector('dialog[open]') ?? document
  const controls = all('button, input', front)
  const sentences = all('.advice, .said:not(:empty), .verdict, .checks dd, .replay p', front)
  const messages = all('.toast, [role=alert]')

  // A card's handle and cross are in its corners, and a message has its own button in it.
  const isPartOf = (part, whole) =>
    whole.contains(part) || (whole.matches('.wedge-card') && whole.closest('li').contains(part))

  const things = [...new Set([...controls, ...sentences, ...messages])]
  for (const [i, a] of things.entries()) {
    for (const b of things.slice(0, i)) {
      if (isPartOf(a, b) || isPartOf(b, a)) continue
      if (overlap(a.getBoundingClientRect(), b.getBoundingClientRect())) faults.push(`${name(a)} is over ${name(b)}`)
    }
  }

  for (const it of [...controls, ...sentences]) {
    it.scrollIntoView({ block: 'center', behavior: 'instant' })
    const { left, right, top, bottom } = it.getBoundingClientRect()
    const hit = document.elementFromPoint((left + right) / 2, (top + bottom) / 2)
    const isOnScreen = left > -0.5 && right < innerWidth + 0.5 && top > -0.5 && bottom < innerHeight + 0.5
    if (!isOnScreen || !(it.contains(hit) || (it.disabled && hit?.contains(it)))) faults.push(`${name(it)} can't be reached`)
  }

  for (const it of all('.advice, .nudge.on, .panel', front)) {
    if (it.scrollHeight > it.clientHeight + 1) faults.push(`${name(it)} is cut off`)
  }

  const root = document.documentElement
  if (root.scrollWidth > root.clientWidth) faults.push('the page scrolls sideways')
  if (document.querySelector('.stage').offsetHeight < 100) faults.push('the picture is under 100 px high')
  scrollTo(0, 0)
  return faults
}

const tab = await launch(await serve())
const faults = []
for await (const state of states(tab)) {
  for (const width of widths) {
    for (const height of heights) {
      await tab.resize(width, height)
      faults.push(...(await tab.run(findFaults)).map(fault => `${state}, ${width} by ${height}: ${fault}`))
    }
  }
}

await tab.kill()
assert.deepEqual(faults.slice(0, 20), [], `${faults.length} faults`)
