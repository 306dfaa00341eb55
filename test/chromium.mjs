// Drives the built server and Chromium, for what a scene can't see: where each letter lies, and
// what's on each sheet of paper.
import { spawn } from "node:child_process"
import { randomUUID } from "node:crypto"
import { once } from "node:events"
import { mkdtempSync, rmSync, writeFileSync } from "node:fs"
import { tmpdir } from "node:os"
import { join } from "node:path"
import { setTimeout as sleep } from "node:timers/promises"

const { PROGRAM, URL: site, SKIP_FILE } = process.env
const password = "a-long-password"
const patience = 120_000 // milliseconds
let serverLog = "", command

// Runs `test` with an admin, on a server that has no data.
export async function withApp(test) {
  const folder = mkdtempSync(join(tmpdir(), "spare-corner-"))
  const server = spawn(PROGRAM, {
    cwd: folder,
    env: {
      ...process.env,
      ADMIN_EMAIL: "admin@example.com",
      ADMIN_PASSWORD: password,
      SMTP: "log",
      MAIL_FROM: "app@example.com",
      SITE_URL: site,
    },
  })

  for (const output of [server.stdout, server.stderr]) output.on("data", text => serverLog += text)
  const chromium = spawn(
    process.env.CHROME ?? "chromium",
    ["--headless", "--no-sandbox", "--remote-debugging-pipe", `--user-data-dir=${folder}/profile`],
    { stdio: ["ignore", "ignore", "ignore", "pipe", "pipe"] },
  )

  const ended = Promise.allSettled([server, chromium].map(child => once(child, "close")))
  try {
    if (!chromium.pid) return writeFileSync(SKIP_FILE, "Chromium wasn't found.")
    await until("the server", () => serverLog.includes("listening on"))
    command = connect(chromium)
    await test(await signIn("admin@example.com"))
  } finally {
    server.kill()
    chromium.kill()
    await ended
    rmSync(folder, { recursive: true, maxRetries: 10 })
  }
}

async function until(what, find) {
  for (const deadline = Date.now() + patience; Date.now() < deadline; await sleep(20)) {
    const found = await find()
    if (found) return found
  }

  throw new Error(`gave up waiting for ${what}`)
}

async function post(name, body, cookie = "") {
  const reply = await fetch(`${site}/_calls/${name}`, {
    method: "POST",
    headers: { "content-type": "application/json", "idempotency-key": randomUUID(), cookie },
    body: JSON.stringify(body),
  })

  if (!reply.ok) throw new Error(`${name} was refused: ${await reply.text()}`)
  return reply
}

async function signIn(email) {
  const reply = await post("account/sign_in", { email, password })
  const cookies = reply.headers.getSetCookie().map(line => line.split(";")[0])
  const call = async (name, body = {}) => (await post(name, body, cookies.join("; "))).json()
  return { cookies, call }
}

export async function invite(admin, name, email, role = "member") {
  const since = serverLog.length
  await admin.call("people/invite", { name, email, role })
  const [, code] = await until("a mail", () => serverLog.slice(since).match(/\/reset#([\w-]+)\W/))
  await post("reset/set_password", { code, password })
  return signIn(email)
}

const stripLayout = {
  width: 640,
  height: 450,
  grain: "down",
  bleed: 3,
  cover: { left: 10, top: 10, width: 400, height: 420 },
  spare: { left: 420, top: 10, width: 200, height: 420 },
}

// Returns the new job's id, and the ways to enter it and draw it. A piece is a card in all of the
// job's inks, apart from the fields that `enter` is given.
export async function postJob(
  operator,
  { title = "Salt Roads", paper = "Munken", inks = ["Black"], layout = stripLayout } = {},
) {
  const sheet = { paper, shade: "cream", inks, layout }
  const posting = { title, note: "", run_length: 500, plates_on: "2999-01-01", sheet }
  const id = await operator.call("press/post", { posting })
  return {
    id,
    enter: (member, fields = {}) => member.call("entries/enter", {
      job_id: id,
      seen: sheet,
      seen_run: posting.run_length,
      piece: { title: "Card", width: 85, height: 55, inks, may_turn: false, ...fields },
    }),
    draw: () => operator.call("press/start_draw", { id, seen: posting }),
  }
}

// Returns a function that sends one command of the DevTools protocol.
function connect(chromium) {
  const waiting = new Map()
  let unread = ""
  chromium.stdio[4].setEncoding("utf8").on("data", text => {
    const messages = (unread + text).split("\0")
    unread = messages.pop()
    for (const reply of messages.map(message => JSON.parse(message))) waiting.get(reply.id)?.(reply)
  })

  return (method, params, sessionId) => new Promise((resolve, reject) => {
    const id = waiting.size + 1
    setTimeout(() => reject(new Error(`${method} had no answer`)), patience).unref()
    waiting.set(id, ({ result, error }) => error ? reject(new Error(error.message)) : resolve(result))
    chromium.stdio[3].write(`${JSON.stringify({ id, method, params, sessionId })}\0`)
  })
}

// Opens a screen as that person, once it has a match for `selector`. Close it before the next.
export async function openTab(person, address, selector) {
  const { targetId } = await command("Target.createTarget", { url: "about:blank" })
  const { sessionId } = await command("Target.attachToTarget", { targetId, flatten: true })
  const send = (method, params) => command(method, params, sessionId)

  // Calls a function in the page.
  async function run(code, ...values) {
    const expression = `(${code})(...${JSON.stringify(values)})`
    const { result, exceptionDetails } =
      await send("Runtime.evaluate", { expression, returnByValue: true, awaitPromise: true })
    if (exceptionDetails) throw new Error(result.description)
    return result.value
  }

  const shows = selector => document.querySelector(selector)?.checkVisibility({ visibilityProperty: true })

  // The page may drop a click or a move of the pointer while it's starting.
  const repeatUntil = (selector, step) => until(selector, async () => {
    if (await run(shows, selector)) return true
    await step()
  })

  const resize = (width, height) =>
    send("Emulation.setDeviceMetricsOverride", { width, height, deviceScaleFactor: 1, mobile: false })

  for (const [name, value] of person.cookies.map(cookie => cookie.split("="))) {
    await send("Network.setCookie", { name, value, url: site })
  }

  await resize(1280, 800)
  await send("Page.navigate", { url: site + address })
  await until(selector, () => run(shows, selector))
  return { send, run, repeatUntil, resize, close: () => command("Target.closeTarget", { targetId }) }
}
