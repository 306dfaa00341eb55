#!/usr/bin/env node
// Checks where letters lie on the screen, from left to right. A page's text is in the right order
// even when it's drawn backward, so a scene can't tell.
import assert from "node:assert/strict"
import { invite, openTab, withApp } from "./chromium.mjs"

const layout = {
  width: 640,
  height: 450,
  grain: "down",
  bleed: 3,
  cover: { left: 10, top: 10, width: 400, height: 420 },
  spare: { left: 420, top: 10, width: 200, height: 420 },
}

async function post(operator, title = "Salt Roads", paper = "Munken", inks = ["Black"]) {
  const sheet = { paper, shade: "cream", inks, layout }
  const posting = { title, note: "", run_length: 500, plates_on: "2999-01-01", sheet }
  const id = await operator.call("press/post", { posting })
  return {
    id,
    enter: (member, title, width = 85, height = 55) => member.call("entries/enter", {
      job_id: id,
      seen: sheet,
      seen_run: 500,
      piece: { title, width, height, inks, may_turn: false },
    }),
    draw: () => operator.call("press/start_draw", { id, seen: posting }),
  }
}

// This runs in the page. It gives each paragraph's letters as they're written, and as they lie if
// it's all on one line. Spaces and invisible characters are left out.
function paragraphs(selector) {
  const blocks = new Map()
  const nodes = document.createTreeWalker(document.body, NodeFilter.SHOW_TEXT)
  while (nodes.nextNode()) {
    const node = nodes.currentNode
    let block = node.parentElement
    if (!block.closest(selector) || block.closest(".sr-only") || !block.checkVisibility()) continue
    while (getComputedStyle(block).display === "inline" && block.tagName !== "text") block = block.parentElement
    block.style.whiteSpace = "nowrap"
    const letters = [...node.data.matchAll(/[^\s\p{C}]/gu)].map(({ 0: letter, index }) => {
      const range = new Range()
      range.setStart(node, index)
      range.setEnd(node, index + letter.length)
      return { letter, range }
    })

    blocks.set(block, [...blocks.get(block) ?? [], ...letters])
  }

  const joined = letters => letters.map(it => it.letter).join("")
  return [...blocks.values()].map(letters => {
    const placed = letters.map(({ letter, range }) => ({ letter, x: range.getBoundingClientRect().x }))
    placed.sort((a, b) => a.x - b.x)
    return { written: joined(letters), lies: joined(placed) }
  })
}

// Replays a draw of two or more, and gives the paragraphs as the first lands. The page does the
// waiting, so a slow machine can't miss the moment. It may drop a click while it's starting.
const atFirstLanding = (tab, selector) => tab.run(`async selector => {
  while (document.querySelectorAll(".pulls li").length !== 1) {
    if (!document.querySelector(".hat")) document.querySelector("button.end").click()
    await new Promise(go => setTimeout(go, 20))
  }

  return (${paragraphs})(selector)
}`, selector)

const squeezed = text => text.replace(/[\s\p{C}]/gu, "")
const backward = text => [...text].reverse().join("")

async function checkTheHat(admin) {
  const job = await post(admin)
  const names = ["Ann Reed", "שרה לוי", "فريد حداد", "Bo\u202E"]
  const members = []
  for (const [i, name] of names.entries()) {
    members.push(await invite(admin, name, `m${i}@example.com`, "operator"))
    await job.enter(members[i], "Card")
  }

  await job.draw()
  const tab = await openTab(admin, `/jobs/${job.id}`, ".pulls li")
  const rows = ["Ann Reed", backward(names[1]), backward(names[2]), "Bo"]
    .map(name => squeezed(`${name} · 85 × 55 · 1 slip`))
  assert.deepEqual((await tab.run(paragraphs, ".pulls small")).map(it => it.lies).sort(), rows.sort())
  await tab.close()
  return members
}

async function checkTheAnnouncement(ann, bo) {
  const job = await post(bo)
  for (const member of [ann, bo]) await job.enter(member, "Card\u202E")
  await job.draw()
  const { held_at, pulls: [first] } = (await ann.call("jobs/one", { id: job.id })).stage.drawn
  const date = new Date(held_at).toLocaleDateString("en-US", { dateStyle: "medium" })
  const tab = await openTab(ann, `/jobs/${job.id}`, ".pulls li")
  assert.deepEqual((await atFirstLanding(tab, "h1 + p, .caller")).map(it => it.lies), [
    squeezed(`Job ${job.id} · Drawn by Bo on ${date}`),
    squeezed(`Card, by ${first.member}, lands on the sheet.`),
  ])

  await tab.close()
}

await withApp(async admin => {
  const [ann, , , bo] = await checkTheHat(admin)
  await checkTheAnnouncement(ann, bo)
})
