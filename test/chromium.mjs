// Drives the built site in a real Chromium, for what a page test can't do: killing the browser, and
// reading the colors that it worked out.
import { spawn } from 'node:child_process'
import { once } from 'node:events'
import { existsSync, mkdtempSync, readFileSync, rmSync } from 'node:fs'
import { createServer } from 'node:http'
import { tmpdir } from 'node:os'
import { extname, join } from 'node:path'
import { setTimeout as sleep } from 'node:timers/promises'

const types = { '.html': 'text/html', '.js': 'text/javascript', '.css': 'text/css', '.svg': 'image/svg+xml' }

// Serves the site until the script ends, and returns its address.
export async function serve(folder = process.env.SITE) {
  const server = createServer((request, response) => {
    const path = new URL(request.url, 'http://site').pathname.replace(/\/$/, '/index.html')
    if (!existsSync(join(folder, path))) return response.writeHead(404).end()
    response.writeHead(200, { 'content-type': types[extname(path)] }).end(readFileSync(join(folder, path)))
  })

  await once(server.listen(0, '127.0.0.1').unref(), 'listening')
  return `http://127.0.0.1:${server.address().port}`
}

// A browser's folder, which outlasts the browser but not the script.
export function newProfile() {
  const profile = mkdtempSync(join(tmpdir(), 'arch-'))
  process.on('exit', () => rmSync(profile, { recursive: true, force: true, maxRetries: 5 }))
  return profile
}

export async function launch(site, profile = newProfile()) {
  const flags = ['--headless', '--remote-debugging-pipe', `--user-data-dir=${profile}`]
  if (process.getuid() === 0) flags.push('--no-sandbox')

  // It has a group of its own, so that all of its processes can be killed at once.
  const child = spawn(process.env.CHROME_PATH ?? 'chromium', flags, {
    detached: true,
    stdio: ['ignore', 'ignore', 'ignore', 'pipe', 'pipe'],
  })

  const killGroup = () => process.kill(-child.pid, 'SIGKILL')
  process.prependListener('exit', killGroup)

  const waiting = new Map()
  let lastId = 0, unread = ''
  child.stdio[4].setEncoding('utf8').on('error', () => {}).on('data', text => {
    const messages = (unread + text).split('\0')
    unread = messages.pop()
    for (const reply of messages.map(it => JSON.parse(it))) waiting.get(reply.id ?? reply.method)?.(reply)
  })

  // Waits for the reply that has this id, or for the event that has this name.
  const hear = key => Promise.race([
    new Promise(resolve => waiting.set(key, resolve)),
    sleep(30_000, { error: { message: 'no answer' } }, { ref: false }),
  ])

  async function call(method, params, sessionId) {
    const id = ++lastId
    child.stdio[3].write(JSON.stringify({ id, method, params, sessionId }) + '\0')
    const { result, error } = await hear(id)
    if (error) throw new Error(`${method}: ${error.message}`)
    return result
  }

  const { targetId } = await call('Target.createTarget', { url: 'about:blank' })
  const { sessionId } = await call('Target.attachToTarget', { targetId, flatten: true })
  const tab = {
    send: (method, params) => call(method, params, sessionId),

    // Runs a function in the page.
    async run(action, ...values) {
      const expression = `(${action})(...${JSON.stringify(values)})`
      const { result, exceptionDetails } =
        await tab.send('Runtime.evaluate', { expression, returnByValue: true })
      if (exceptionDetails) throw new Error(result.description)
      return result.value
    },

    async until(condition, ...values) {
      for (const start = Date.now(); Date.now() - start < 30_000; await sleep(20)) {
        if (await tab.run(condition, ...values)) return
      }

      throw new Error(`never true: ${condition} of ${values}`)
    },

    async open() {
      await Promise.all([hear('Page.loadEventFired'), tab.send('Page.navigate', { url: site })])
      await tab.until(() => document.querySelector('.game') !== null)
    },

    // Presses the buttons that have these labels or ids, one after another.
    async press(...names) {
      for (const name of names) {
        await tab.until(name => {
          const button = [...document.querySelectorAll('button:enabled')]
            .find(it => it.id === name || (it.ariaLabel ?? it.textContent).trim() === name)
          button?.click()
          return !!button
        }, name)

        await sleep(30)
      }
    },

    texts: selector =>
      tab.run(selector => [...document.querySelectorAll(selector)].map(it => it.textContent), selector),

    resize: (width, height) =>
      tab.send('Emulation.setDeviceMetricsOverride', { width, height, deviceScaleFactor: 1, mobile: false }),

    async kill() {
      process.off('exit', killGroup)
      killGroup()
      await once(child, 'close')
    },
  }

  await tab.send('Page.enable')
  return tab
}
