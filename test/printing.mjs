#!/usr/bin/env node
// Prints results on A4 and Letter, either way up. Both tables have to stay within the margins, with
// every row there, no ordinary word or figure split, and no row on two pages.
import assert from "node:assert/strict"
import { invite, openTab, postJob, withApp } from "./chromium.mjs"

const papers = {
  "upright A4": [8.27, 11.69],
  "upright Letter": [8.5, 11],
  "A4 on its side": [11.69, 8.27],
  "Letter on its side": [11, 8.5],
}

const margin = 0.4 // inches
const longestOrdinaryWord = "Featherstonehaugh".length

// Draws the widest figures and the longest texts, among enough rows to fill several pages.
async function drawCrowdedSheet(admin) {
  const inks = ["Black", "Phthalocyanine Green", "Quinacridone Magenta", "i".repeat(40)]
  const layout = {
    width: 3000,
    height: 3000,
    grain: "across",
    bleed: 3,
    cover: { left: 10, top: 10, width: 1000, height: 1000 },
    spare: { left: 1100, top: 1100, width: 1880, height: 1880 },
  }

  const job = await postJob(admin, { title: "Crowded", inks, layout })
  const names = ["Featherstonehaugh", "Maria Papadopoulos de Montmorency", "n".repeat(90), "Bo"]
  const titles = ["Congratulations", "Spring open studio invitation, with a map", "c".repeat(60)]
  for (let i = 0; i < 45; i++) {
    const member = await invite(admin, `${names[i % 4]} ${i}`, `m${i}@example.com`)
    const [width, height] = [[1000, 20], [20, 1000]][i] ?? [85, 55]
    await job.enter(member, { title: titles[i % 3], width, height, inks: inks.slice(i % 4), may_turn: true })
  }

  await job.draw()
  return job.id
}

// This runs in the page.
function faultsInTables(longest) {
  const faults = []
  const page = document.querySelector(".ticket").getBoundingClientRect()
  for (const cell of document.querySelectorAll("th, td")) {
    const box = cell.getBoundingClientRect()
    if (box.left < page.left - 1 || box.right > page.right + 1) faults.push(`${cell.innerText} is off the page`)
    const nodes = document.createTreeWalker(cell, NodeFilter.SHOW_TEXT)
    while (nodes.nextNode()) {
      for (const { 0: word, index } of nodes.currentNode.data.matchAll(/\w+/g)) {
        const range = new Range()
        range.setStart(nodes.currentNode, index)
        range.setEnd(nodes.currentNode, index + word.length)
        const lines = [...range.getClientRects()]
        if (lines.length > 1 && word.length <= longest) faults.push(`${word} is split`)
        if (lines.some(line => line.right > box.right + 1)) faults.push(`${word} leaves its cell`)
      }
    }
  }

  return [...new Set(faults)]
}

// Gives the pages that each row of data is on. A tagged PDF has an object for each row, whose
// descendants name their pages.
function pagesOfRows(pdf) {
  const objects = new Map([...pdf.matchAll(/^(\d+) 0 obj\n(.*?)\nendobj/gms)].map(it => [it[1], it[2]]))
  const children = body => [...body.split("\n/K ")[1]?.matchAll(/(?<!\/Pg |\/Obj )\b(\d+) 0 R/g) ?? []]
    .map(it => objects.get(it[1]))
  const pages = body =>
    [...body.matchAll(/\/Pg (\d+)/g)].map(it => it[1]).concat(children(body).flatMap(pages))

  return [...objects.values()]
    .filter(body => body.includes("/S /TR\n") && children(body).some(it => it.includes("/S /TD\n")))
    .map(row => new Set(pages(row)))
}

await withApp(async admin => {
  await admin.call("samples/load")
  for (const id of [1, 2, 3, await drawCrowdedSheet(admin)]) {
    const tab = await openTab(admin, `/jobs/${id}`, ".cuts tbody tr")
    const rowCount = await tab.run(() =>
      [...document.querySelectorAll("table")].reduce((sum, it) => sum + (it.ariaRowCount - 1), 0))

    for (const [paper, [paperWidth, paperHeight]] of Object.entries(papers)) {
      const where = `job ${id} on ${paper}`
      const { data } = await tab.send("Page.printToPDF", { paperWidth, paperHeight, generateTaggedPDF: true })
      const rows = pagesOfRows(Buffer.from(data, "base64").toString("latin1"))
      assert.equal(rows.length, rowCount, `${where} has ${rows.length} of its ${rowCount} rows`)
      assert(rows.every(pages => pages.size === 1), `${where} has a row on two pages`)

      await tab.send("Emulation.setEmulatedMedia", { media: "print" })
      await tab.resize(Math.floor((paperWidth - 2 * margin) * 96), 10_000)
      const faults = await tab.run(faultsInTables, longestOrdinaryWord)
      assert(faults.length === 0, `in ${where}, ${faults.join(", ")}`)
      await tab.send("Emulation.setEmulatedMedia", { media: "" })
      await tab.resize(1280, 800)
    }

    await tab.close()
  }
})
