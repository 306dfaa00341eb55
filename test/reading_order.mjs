#!/usr/bin/env node
// Checks where letters lie on the screen, from left to right. A page's text is in the right order
// even when it's drawn backward, so a scene can't tell.
import assert from "node:assert/strict"
import { setTimeout as sleep } from "node:timers/promises"
import { invite, openTab, postJob, withApp } from "./chromium.mjs"

// This runs in the page. It gives each paragraph's letters as they're written, and as they lie if
// it's all on one line. Spaces and invisible characters are left out.
function paragraphs(selector) {
  const blocks = new Map()
  const nodes = document.createTreeWalker(document.body, NodeFilter.SHOW_TEXT)
  while (nodes.nextNode()) {
    const node = nodes.currentNode
    let block = node.parentElement
    if (!block.closest(selector) || block.closest(".sr-only") || !block.checkVisibility()) continue
    while (getComputedStyle(block).display === "inline" && block.tagName !== "text") block = block.parentElement
    block.style.whiteSpace = "nowrap"
    const letters = [...node.data.matchAll(/[^\s\p{C}]/gu)].map(({ 0: letter, index }) => {
      const range = new Range()
      range.setStart(node, index)
      range.setEnd(node, index + letter.length)
      return { letter, range }
    })

    blocks.set(block, [...blocks.get(block) ?? [], ...letters])
  }

  const joined = letters => letters.map(it => it.letter).join("")
  return [...blocks.values()].map(letters => {
    const placed = letters.map(({ letter, range }) => ({ letter, x: range.getBoundingClientRect().x }))
    placed.sort((a, b) => a.x - b.x)
    return { written: joined(letters), lies: joined(placed) }
  })
}

// Replays a draw of two or more, and gives the paragraphs as the first lands. The page does the
// waiting, so a slow machine can't miss the moment. It may drop a click while it's starting.
const atFirstLanding = (tab, selector) => tab.run(`async selector => {
  while (document.querySelectorAll(".pulls li").length !== 1) {
    if (!document.querySelector(".hat")) document.querySelector("button.end").click()
    await new Promise(go => setTimeout(go, 20))
  }

  return (${paragraphs})(selector)
}`, selector)

const squeezed = text => text.replace(/[\s\p{C}]/gu, "")
const backward = text => [...text].reverse().join("")

async function checkTheHat(admin) {
  const job = await postJob(admin)
  const names = ["Ann Reed", "שרה לוי", "فريد حداد", "Bo\u202E"]
  const members = []
  for (const [i, name] of names.entries()) {
    members.push(await invite(admin, name, `m${i}@example.com`, "operator"))
    await job.enter(members[i])
  }

  await job.draw()
  const tab = await openTab(admin, `/jobs/${job.id}`, ".pulls li")
  const rows = ["Ann Reed", backward(names[1]), backward(names[2]), "Bo"]
    .map(name => squeezed(`${name} · 85 × 55 · 1 slip`))
  assert.deepEqual((await tab.run(paragraphs, ".pulls small")).map(it => it.lies).sort(), rows.sort())
  await tab.close()
  return members
}

async function checkTheAnnouncement(ann, bo) {
  const job = await postJob(bo)
  for (const member of [ann, bo]) await job.enter(member, { title: "Card\u202E" })
  await job.draw()
  const { held_at, pulls: [first] } = (await ann.call("jobs/one", { id: job.id })).stage.drawn
  const date = new Date(held_at).toLocaleDateString("en-US", { dateStyle: "medium" })
  const tab = await openTab(ann, `/jobs/${job.id}`, ".pulls li")
  assert.deepEqual((await atFirstLanding(tab, "h1 + p, .caller")).map(it => it.lies), [
    squeezed(`Job ${job.id} · Drawn by Bo on ${date}`),
    squeezed(`Card, by ${first.member}, lands on the sheet.`),
  ])

  await tab.close()
}

async function checkTheContents(admin) {
  const inks = ["אדום", "כחול"]
  const job = await postJob(admin, { inks })
  await job.enter(admin)
  await job.draw()
  const tab = await openTab(admin, "/book", "tbody td")
  const listed = (await tab.run(paragraphs, "tbody td")).find(it => it.written === inks.join(","))
  assert.equal(listed?.lies, inks.map(backward).join(","))
  await tab.close()
}

// Each text, and how it lies from left to right when it's alone. They're short enough for one line
// of a drawing.
const awkwardTexts = [
  ["דן 2!", "!2ןד"],
  ["Ef\u202Egh", "Efhg"], // This turns the rest of a line backward.
  ["نور ab", "abرون"],
  ["cd אב", "cdבא"],
  ["I\u2069\u202Ejk", "Ikj"], // This would end an isolate that was put round it.
  ["L\u2067\u202Emn", "Lnm"], // This would use up the end of one.
  ["O\u2029\u202Epq", "Oqp"], // A new paragraph ends any isolate.
  ["Z ٣", "Z٣"], // An Arabic digit isn't a letter, but it pulls figures toward it.
]

// This runs in the page.
const click = label => [...document.querySelectorAll("button")].find(it => it.innerText === label)?.click()

// So does this. A field's letters can't be found, but its direction can.
const misdirectedFields = () => [...document.querySelectorAll("input:not([type])")]
  .filter(field => field.matches(":dir(rtl)") !== /^[\p{sc=Hebrew}\p{sc=Arabic}]/u.test(field.value))
  .map(field => field.value)

// An awkward text has to lie as it does alone, and all else as it's written. To save time, most are
// tried only on a result, which shows them in the most ways.
async function checkScreens(admin, text, email, triesEveryScreen) {
  const owner = await invite(admin, text, email, "operator")
  const posting = { title: text, paper: text, inks: [text, "Black"] }
  const [won, open] = [await postJob(owner, posting), await postJob(owner, posting)]
  for (const member of [owner, admin]) await won.enter(member, { title: text })
  await won.draw()
  const wonPage = (await owner.call("book/contents")).length
  await open.enter(owner, { title: text })

  // Only one of these fits, so sooner or later the owner loses. A taller one would be lettered upward.
  while (await owner.call("slips/mine") === 1) {
    const job = await postJob(owner, posting)
    for (const member of [owner, admin]) await job.enter(member, { title: text, width: 190, height: 250 })
    await job.draw()
  }

  function check(found, where) {
    const awkward = found.filter(it => it.written.includes(squeezed(text)))
    assert(awkward.length > 0, `${where} should show ${JSON.stringify(text)}`)
    for (const { written, lies } of awkward) {
      const wanted = awkwardTexts.reduce((line, [it, alone]) => line.replaceAll(squeezed(it), alone), written)
      assert.equal(lies, wanted, `${where} shows ${lies} in place of ${wanted}`)
    }
  }

  async function look(address, selector, lookFurther) {
    const tab = await openTab(owner, address, selector)
    check(await tab.run(paragraphs, "body"), address)
    assert.deepEqual(await tab.run(misdirectedFields), [], `${address} has a field in the wrong direction`)
    await lookFurther?.(tab)
    await tab.close()
  }

  await look(`/jobs/${won.id}`, ".cuts td", async tab => {
    await tab.repeatUntil("[role=tooltip]", async () => {
      // A piece moves as it lands, so it's found again for each try.
      const { x, y } = await tab.run(() => document.querySelector(".piece").getBoundingClientRect().toJSON())
      for (const at of [{ x: 0, y: 0 }, { x: x + 20, y: y + 20 }]) {
        await tab.send("Input.dispatchMouseEvent", { type: "mouseMoved", ...at })
      }

      await sleep(500)
    })

    check(await tab.run(paragraphs, "[role=tooltip]"), "a winner's tooltip")
    check(await atFirstLanding(tab, ".caller"), "a landing")
  })

  if (!triesEveryScreen) return
  await look("/", ".past-entries")
  await look("/slips", "tbody td")
  await look("/people", ".list li")
  await look("/account", "form")
  await look("/book", ".skipped")
  await look(`/book/${wonPage}`, "tbody td")
  await look(`/jobs/${open.id}/correct`, "form .ink")
  for (const [button, opened] of [["Withdraw", "dialog[open]"], ["Call off", "dialog[open]"], ["Change", "form"]]) {
    await look(`/jobs/${open.id}`, ".my-entry", async tab => {
      await tab.repeatUntil(opened, () => tab.run(click, button))
      check(await tab.run(paragraphs, opened), button)
      assert.deepEqual(await tab.run(misdirectedFields), [], `${button} has a field in the wrong direction`)
    })
  }
}

await withApp(async admin => {
  const [ann, , , bo] = await checkTheHat(admin)
  await checkTheAnnouncement(ann, bo)
  await checkTheContents(admin)
  for (const [i, [text]] of awkwardTexts.entries()) await checkScreens(admin, text, `a${i}@example.com`, i < 2)
})
