// What the page would have saved, for a script to start from. A script can't import Stet's test
// helpers, so this repeats a little of site/src/testing/saves.tests.
const trophy = (model, count) => ({ find: { model }, count, turns: [0, 0, 0] })

export const twoCaps = {
  "hubcap-fence": { trophies: [trophy("daisy", 6), trophy("jetstream", 8)] },
}

// The Desert Star's No. 1, with its three shards just pinned.
export const pinnedStar = (changes = {}) => ({
  "hubcap-bench/desert_star": {
    find: { model: "desert_star" },
    count: 7,
    poses: [1485, 1800, 2400].map(turn => ({ center: { x: 0, y: 0 }, turn })),
    in_hand: 2,
    room: { low: { x: -520, y: -295 }, high: { x: 520, y: 295 }, zoom: 1, is_wide: true },
    ...changes,
  },
})
