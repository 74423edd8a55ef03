async function open(tab, at, word) {
  await tab.open()
  await tab.run(text => localStorage.setItem('journal', text), JSON.stringify({ at, arches: [[at, word]] }))
  await tab.open()
}

// Takes the page through every kind of thing that it can show, and names each as it gets there.
export async function* states(tab) {
  const send = ['Send the climbers', 'Skip to the end']

  await open(tab, 8, '')
  yield 'a full pile'
  await open(tab, 8, 'IdFaEBHCG')
  yield 'a full arch'
  await tab.press('Nudge')
  await tab.until(() => document.querySelector('.said').textContent.includes('will do'))
  yield 'a nudge with nothing to offer'
  await tab.press('Flip I', 'Show me')
  yield 'a nudge that says its change'
  await open(tab, 2, 'FEADCB')
  await tab.press(...send)
  yield 'a collapse'
  await open(tab, 2, 'FDACEB')
  await tab.press('Swap leader', ...send)
  yield 'a crossing'
  await tab.press('Route')
  yield 'the route'
  await tab.press('Close', 'How to play')
  yield 'the help'
  await open(tab, Number.MAX_SAFE_INTEGER, 'AB')
  yield 'a far crevasse'

  // A toast doesn't go while it has the focus.
  await open(tab, 8, 'AB')
  await tab.press('Hint', 'Undo', 'Hint', 'Undo', 'Hint')
  await tab.run(() => document.querySelector('.toast:last-child button').focus())
  yield 'toasts'
  await open(tab, 2, 'FBCAD')
  await tab.run(fillStorage)
  await tab.press('Add E')
  await tab.until(() => document.querySelector('[role=alert] button') !== null)
  yield 'a failed save'
}

function fillStorage() {
  for (let size = 1 << 22, key = 0; size > 0; key++) {
    try { localStorage.setItem(key, 'x'.repeat(size)) } catch { size >>= 1 }
  }
}
