#!/usr/bin/env node
// Kills a real browser five seconds after play, and opens it again.
import assert from 'node:assert/strict'
import { setTimeout as sleep } from 'node:timers/promises'
import { launch, newProfile, serve } from './chromium.mjs'

const send = ['Send the climbers', 'Skip to the end']
const adding = word => [...word].map(letter => `Add ${letter}`)

async function expectLaid(tab, word, weights) {
  await tab.until(word => [...document.querySelectorAll('.arch-row text')].map(it => it.textContent).join('') === word, word)
  assert.match((await tab.texts('.loads'))[0], new RegExp(weights))
}

// Presses Swap leader as soon as it's drawn, which is before anything has come back.
function swapAtOnce() {
  new MutationObserver((_, observer) => {
    const button = document.querySelector('.swap')
    if (!button) return
    observer.disconnect()
    button.click()
  }).observe(document, { childList: true, subtree: true })
}

async function playKillAndOpen(site, isHasty) {
  const profile = newProfile()
  let tab = await launch(site, profile)
  await tab.open()

  // Chromium writes local storage out after five seconds, and then puts the next write off.
  await tab.press('Add B')
  await sleep(6000)
  await tab.press('Add E', ...send, 'Next crevasse', 'Swap leader', ...adding('FDACEB'), ...send)
  await tab.press('Clear the arch', ...adding('FB'))
  await sleep(5000)
  await tab.kill()

  tab = await launch(site, profile)
  if (isHasty) await tab.send('Page.addScriptToEvaluateOnNewDocument', { source: `(${swapAtOnce})()` })
  await tab.open()
  await tab.press('Route')
  await tab.until(() => document.querySelector('#stop-2 .earned') !== null)
  assert.deepEqual(await tab.texts('.stop-score small'), ['135 mm', '6 mm'])
  assert.equal((await tab.texts('#stop-1 .earned')).length, 3)
  assert.equal((await tab.texts('#stop-2 .earned')).length, 1)
  await tab.press('stop-2')
  await expectLaid(tab, 'FB', '90, 80 and 70')
  await tab.press('Best arch')
  await expectLaid(tab, 'FDACEB', '90, 80 and 70')
  await tab.kill()
}

const site = await serve()
await Promise.all([false, true].map(isHasty => playKillAndOpen(site, isHasty)))
