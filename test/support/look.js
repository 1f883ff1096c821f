// This runs in the page, and says which colors a screenshot has in each part of the previews.
// The document only says where to look, and no color comes from a style.
async function look(png) {
  const bytes = Uint8Array.from(atob(png), letter => letter.charCodeAt(0))
  const picture = await createImageBitmap(new Blob([bytes]))
  const canvas = new OffscreenCanvas(picture.width, picture.height)
  const pixels = canvas.getContext('2d', { willReadFrequently: true })
  pixels.drawImage(picture, 0, 0)

  // Every color in a box, with the commonest first.
  function colorsIn(box) {
    const [x, y] = [box.left, box.top].map(at => Math.ceil(at * devicePixelRatio))
    const [right, bottom] = [box.right, box.bottom].map(at => Math.floor(at * devicePixelRatio))
    const { data } = pixels.getImageData(x, y, Math.max(right - x, 1), Math.max(bottom - y, 1))
    const counts = new Map()
    for (let at = 0; at < data.length; at += 4) {
      const code = data[at] << 16 | data[at + 1] << 8 | data[at + 2]
      counts.set(code, (counts.get(code) ?? 0) + 1)
    }

    const sorted = [...counts].sort((a, b) => b[1] - a[1])
    return sorted.map(([code]) => '#' + code.toString(16).padStart(6, '0'))
  }

  const colorAt = (x, y) => colorsIn({ left: x - 0.25, right: x, top: y, bottom: y })[0]

  // The text nodes and icons in an element.
  const piecesOf = element => [...element.childNodes].flatMap(node => {
    if (node instanceof Text) return node.data.trim() ? [node] : []
    if (node instanceof SVGElement) return [node]
    return node instanceof Element && !node.matches('.flag') ? piecesOf(node) : []
  })

  // Each box leaves out its outermost pixel, where a flag's round corner or its ring may reach.
  function boxesOf(piece) {
    const range = document.createRange()
    range.selectNode(piece)
    return [...range.getClientRects()]
      .filter(box => box.width > 0)
      .map(box => new DOMRect(box.x + 1, box.y + 1, box.width - 2, box.height - 2))
  }

  const writingIn = element => piecesOf(element).flatMap(boxesOf).map(colorsIn)

  function flagOf(part) {
    const flag = part.querySelector(':scope > .flag')
    return flag && { text: flag.textContent, writing: writingIn(flag) }
  }

  // A mark's own color at its left edge, and the colors on each side of that.
  function markOf(part) {
    const box = (part.matches('.bars') ? part.firstElementChild : part).getBoundingClientRect()
    const [outside, line, inside] = [-1, 0.5, 4].map(x => colorAt(box.x + x, box.y + box.height / 2))
    return { outside, line, inside }
  }

  return [...document.querySelectorAll('.window [data-ink]:not([data-ink=border])')]
    .filter(part => part.checkVisibility())
    .map(part => ({
      mode: part.closest('.preview').dataset.mode,
      ink: part.dataset.ink.replaceAll('_', '-'),
      over: part.dataset.over.replaceAll('_', '-'),
      inside: part.dataset.inside?.replaceAll('_', '-'),
      flag: flagOf(part),
      ...part.matches('.words') ? { writing: writingIn(part) } : { mark: markOf(part) },
    }))
}
