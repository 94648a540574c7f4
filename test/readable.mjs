#!/usr/bin/env node
// Opens the built app in Chromium, and fails if any text or icon has less contrast with what's
// behind it than WCAG asks for, or if a moved lesson's old time stands out as much as its real one.
// A scene can't do this, since it can't ask for an element's colors.
import { spawn } from "node:child_process"
import { once } from "node:events"
import { writeFileSync } from "node:fs"
import { setTimeout as sleep } from "node:timers/promises"

const { PROGRAM, URL: site, SKIP_FILE, CHROME = "chromium" } = process.env
const password = "a-long-password"

// ## The server

const children = []
process.on("exit", () => children.forEach(child => child.kill()))

function start(program, args, options) {
  children.push(spawn(program, args, { timeout: 180_000, stdio: "ignore", ...options }))
  return children.at(-1)
}

async function until(what, isTrue) {
  for (let tries = 0; tries < 600; tries++) {
    if (await isTrue().catch(() => false)) return
    await sleep(50)
  }
  throw new Error(`gave up waiting for ${what}`)
}

async function serve(ADMIN_EMAIL) {
  const server = start(PROGRAM, [], { env: { ...process.env, ADMIN_EMAIL, ADMIN_PASSWORD: password } })
  await until("the server", async () => (await fetch(`${site}/healthz`)).ok)
  return server
}

async function post(name, args, cookies = []) {
  const headers = { origin: site, "content-type": "application/json", cookie: cookies.join("; ") }
  const reply = await fetch(`${site}/_calls/${name}`, { method: "POST", headers, body: JSON.stringify(args) })
  if (!reply.ok) throw new Error(`${name}: ${await reply.text()}`)
  return reply
}

async function signIn(email) {
  const reply = await post("account/sign_in", { email, password })
  const cookies = reply.headers.getSetCookie().map(cookie => cookie.split(";")[0])
  return { cookies, call: async (name, args = {}) => (await post(name, args, cookies)).json() }
}

// There's no mail here, so Ann gets her account from ADMIN_EMAIL too, and answers her own questions.
async function fillWorkshop() {
  const first = await serve("ann@example.com")
  first.kill()
  await once(first, "exit")
  await serve("foreman@example.com")
  const foreman = await signIn("foreman@example.com")
  const [{ id, access, career }] = await foreman.call("people/list")
  await foreman.call("people/set_role", { id, seen: access, role: "apprentice" })
  const skill_id = await foreman.call("skills/add", { details: { name: "Polishing" } })
  const now = { skills: [skill_id], last_day: `${new Date().getFullYear() + 1}-06-30` }
  await foreman.call("careers/record", { person_id: id, told: {}, change: { was: career, now } })

  const ann = await signIn("ann@example.com")
  const [wording, advice] = [{ skill_id, title: "Pitch?" }, { steps: "Warm it.", feel: "Like honey." }]
  const questions = []
  for (let i = 0; i < 60; i++) questions.push(await ann.call("questions/ask", { wording }))
  for (const question_id of questions.slice(0, 26)) {
    const answer_id = await ann.call("answers/give", { question_id, seen: wording, advice })
    await ann.call("bench/record_trial", { answer_id, seen: advice, report: { outcome: "worked" } })
    await ann.call("bench/accept", { answer_id })
  }

  const day = `${new Date().getFullYear() + 1}-06-01`
  const offer = (start, end) => ann.call("lessons/offer", { details: { skill_id, day, start, end, places: 2, note: "Bench 4." } })
  const move = { was: { day, start: "08:00", end: "09:00" }, now: { day, start: "09:00", end: "10:00" } }
  await ann.call("lessons/move", { id: await offer("08:00", "09:00"), change: move })
  const seen = { slot: { day, start: "10:00", end: "11:00" }, learner_ids: [] }
  await foreman.call("lessons/cancel", { id: await offer("10:00", "11:00"), seen })

  // It has no lesson, so the timeline warns of it.
  const coating = await foreman.call("skills/add", { details: { name: "Coating" } })
  const change = { was: now, now: { ...now, skills: [skill_id, coating] } }
  await foreman.call("careers/record", { person_id: id, told: {}, change })
  return { foreman, ann, questions }
}

// ## The browser

// Returns a function that sends it a command of the DevTools protocol.
async function openBrowser() {
  const flags = ["--headless", "--no-sandbox", "--remote-debugging-pipe", "--user-data-dir=profile"]
  const browser = start(CHROME, flags, { stdio: ["ignore", "ignore", "ignore", "pipe", "pipe"] })
  await once(browser, "spawn").catch(() => {
    writeFileSync(SKIP_FILE, "Chromium didn't start.")
    process.exit(0)
  })

  const waiting = []
  let unread = ""
  browser.stdio[4].setEncoding("utf8").on("data", text => {
    const messages = (unread + text).split("\0")
    unread = messages.pop()
    for (const message of messages.map(it => JSON.parse(it))) waiting[message.id]?.(message)
  })

  return (method, params, sessionId) => new Promise((resolve, reject) => {
    const id = waiting.push(({ result, error }) => error ? reject(new Error(error.message)) : resolve(result)) - 1
    browser.stdio[3].write(JSON.stringify({ id, method, params, sessionId }) + "\0")
  })
}

// Opens a screen in a new tab, waits until `ready` matches something, and returns its faults.
async function inspect(send, [person, path, ready], width, scheme) {
  const { targetId } = await send("Target.createTarget", { url: "about:blank" })
  const { sessionId } = await send("Target.attachToTarget", { targetId, flatten: true })
  const tab = (method, params) => send(method, params, sessionId)
  const evaluate = async expression => {
    const { result, exceptionDetails } = await tab("Runtime.evaluate", { expression, returnByValue: true })
    if (exceptionDetails) throw new Error(result.description)
    return result.value
  }

  await tab("Emulation.setDeviceMetricsOverride", { width, height: 800, deviceScaleFactor: 1, mobile: false })
  await tab("Emulation.setEmulatedMedia", { features: [{ name: "prefers-color-scheme", value: scheme }] })
  for (const [name, value] of person.cookies.map(cookie => cookie.split("="))) {
    await tab("Network.setCookie", { name, value, url: site })
  }

  await tab("Page.navigate", { url: site + path })
  await until(path, () => evaluate(`document.readyState == "complete" && !!document.querySelector("${ready}")`))
  const faults = await evaluate(`(${findFaults})()`)
  await send("Target.closeTarget", { targetId })
  return new Set(faults)
}

// This runs in the page, and describes each text or icon that's too faint, or too strong.
function findFaults() {
  const pixel = document.createElement("canvas").getContext("2d", { willReadFrequently: true })
  const brightness = layers => {
    for (const color of ["white", ...layers]) {
      pixel.fillStyle = color
      pixel.fillRect(0, 0, 1, 1)
    }
    const [r, g, b] = [...pixel.getImageData(0, 0, 1, 1).data]
      .map(byte => byte / 255)
      .map(part => part <= 0.04045 ? part / 12.92 : ((part + 0.055) / 1.055) ** 2.4)
    return 0.2126 * r + 0.7152 * g + 0.0722 * b + 0.05
  }

  const behind = it => it ? [...behind(it.parentElement), getComputedStyle(it).backgroundColor] : []
  const contrastOf = element => {
    const back = brightness(behind(element))
    const front = brightness([...behind(element), getComputedStyle(element).color])
    return Math.max(back / front, front / back)
  }

  const faint = [...document.querySelectorAll("body *")].flatMap(element => {
    const isIcon = element.matches("svg")
    const hasText = [...element.childNodes].some(node => node instanceof Text && node.data.trim())
    const isUnused = element.closest(":disabled, [aria-disabled=true], .sr-only")
    if (!(isIcon || hasText) || isUnused || !element.checkVisibility()) return []
    const contrast = contrastOf(element)
    const label = element.textContent || element.parentElement.ariaLabel
    return contrast < (isIcon ? 3 : 4.5) ? [`"${label}" has a contrast of ${contrast.toFixed(1)}`] : []
  })

  const measures = [
    contrastOf,
    element => parseFloat(getComputedStyle(element).fontSize),
    element => parseFloat(getComputedStyle(element).fontWeight),
  ]
  const strong = [...document.querySelectorAll(".moved, .moved *")]
    .filter(old => measures.some(of => of(old) >= of(old.closest(".lesson").querySelector(".when"))))
    .map(old => `"${old.textContent}" stands out as much as the lesson's real time`)
  return [...faint, ...strong]
}

// ## The check

const { foreman, ann, questions } = await fillWorkshop()

// A button is disabled until the page's script has started.
const pageButtons = "main nav button:enabled"
const screens = [
  [ann, "/questions?page=2", pageButtons],
  [ann, "/handbook", pageButtons],
  [ann, "/handbook?page=2", pageButtons],
  [ann, "/mine", ".questions"],
  [ann, "/queue", ".questions"],
  [ann, "/ask", "main button:enabled"],
  [ann, `/questions/${questions[0]}`, "main button:enabled"],
  [ann, `/questions/${questions.at(-1)}`, ".lesson button:enabled"],
  [ann, "/lessons", ".lesson:has(.moved) button:enabled"],
  [ann, "/timeline", ".departures"],
  [ann, "/account", "main button:enabled"],
  [foreman, "/skills", "main button:enabled"],
  [foreman, "/people", "main button:enabled"],
]

const send = await openBrowser()
let isReadable = true
for (const [width, scheme] of [[1280, "light"], [1280, "dark"], [390, "light"], [390, "dark"]]) {
  for (const screen of screens) {
    for (const fault of await inspect(send, screen, width, scheme)) {
      console.log(`${screen[1]}, ${width} wide and ${scheme}: ${fault}`)
      isReadable = false
    }
  }
}

send("Browser.close")
await once(children.at(-1), "close")
process.exit(isReadable ? 0 : 1)
