// Runs before the page, to use its controls as a player would and to make its storage misbehave.
// Each of the player's feathers is known by the moment of its one Lean feeding.

// The page shows its controls while it waits for a GPU, and is much quicker without one.
Object.defineProperty(navigator, "gpu", { value: { requestAdapter: () => new Promise(() => {}) } })

// The names of the records that can't be read.
let refused = []
const refuse = names => { refused = names }

const { getAll } = IDBObjectStore.prototype
IDBObjectStore.prototype.getAll = function (range) {
  if (refused.some(name => range.lower.startsWith(name))) throw new DOMException("", "UnknownError")
  return getAll.apply(this, arguments)
}

let isFull = false
const setFull = value => { isFull = value }

const { put } = IDBObjectStore.prototype
IDBObjectStore.prototype.put = function () {
  const request = put.apply(this, arguments)
  if (isFull) request.addEventListener("success", () => this.transaction.abort())
  return request
}

let transactions = 0
const { transaction } = IDBDatabase.prototype
IDBDatabase.prototype.transaction = function () {
  const begun = transaction.apply(this, arguments)
  transactions++
  for (const end of ["complete", "abort"]) begun.addEventListener(end, () => transactions--)
  return begun
}

const all = selector => [...document.querySelectorAll(selector)]
const nameOf = element => element.ariaLabel ?? element.textContent.trim()
const button = name => all("button").find(it => nameOf(it) == name)

async function until(condition) {
  const deadline = performance.now() + 30000
  do {
    if (performance.now() > deadline) throw Error(`Never true: ${condition}`)
    await scheduler.postTask(() => {}, { priority: "background" })
  } while (!condition())
}

async function click(name) {
  button(name).click()
  await until(() => true)
}

const begin = () => until(() => button("Fan"))

// The page has the browser ask before it's left, until everything is saved.
const finishSaving = () => until(() => dispatchEvent(new Event("beforeunload", { cancelable: true })))

// One transaction may lead to another, a few turns later.
async function finishTransactions() {
  for (let turn = 0; turn < 8; turn++) await until(() => transactions == 0)
}

// A page that has come Back reads everything again, so it needn't wait to hear of other tabs' saves.
async function catchUp() {
  dispatchEvent(new PageTransitionEvent("pageshow", { persisted: true }))
  await finishTransactions()
}

const line = () => document.querySelector(".narration").textContent

// Counts from 0 for the player's oldest. The bird's five come before that.
async function choose(index) {
  if (button("Newer feather")) await click("Fan")
  await click("Fan")
  for (let step = 0; step < 5 + index; step++) button("Newer feather").click()
  await click("Newer feather")
}

async function keep(moment) {
  await choose(-3)
  await click("Rework")
  const slider = document.querySelector(".timeline input")
  slider.value = moment
  slider.dispatchEvent(new Event("input", { bubbles: true }))
  await click("Lean")
  await click("Keep")
}

// Returns what the line then says.
async function toggleStar(index) {
  await choose(index)
  await click(button("Star") ? "Star" : "Unstar")
  return line()
}

async function countOwn() {
  let count = 0
  await choose(0)
  for (; line().startsWith("Yours"); count++) await click("Newer feather")
  return count
}

// The moment of each of the player's feathers and whether it has a star, from the oldest.
async function feathers() {
  const found = []
  while (await choose(found.length), line().startsWith("Yours")) {
    const isStarred = line().includes("Starred.")
    await click("Rework")
    const lean = all(".marker").map(nameOf).find(name => name.startsWith("Lean"))
    found.push([Number(lean.split(" ").pop()), isStarred])
  }

  return found
}
