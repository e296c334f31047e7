// See slow/hour.sh.
const [measure, library] = process.argv.slice(2);
const { Hour } = await import(`${library}/index.js`);

function megabytes() {
  gc();
  gc();
  const { heapUsed, arrayBuffers } = process.memoryUsage();
  return (heapUsed + arrayBuffers) / 1e6;
}

// The seconds until the floor is ready, and until all that's near it is.
function waits(hour, shown) {
  const start = performance.now();
  const times = [];
  while (hour.recall(shown) > 0) times.push((performance.now() - start) / 1000);
  return [times[0], times.at(-1)];
}

if (measure === "memory") {
  const empty = megabytes();
  const hour = new Hour();
  const cells = hour.rainUntil(18000, 8);
  const atFront = megabytes() - empty;
  waits(hour, 9224);
  const lookingBack = megabytes() - empty;
  console.log(`${cells} cells: ${atFront.toFixed(0)} MB, and ${lookingBack.toFixed(0)} looking back`);
  hour.startRerun(9224);
  const watching = [6, 1800].map((ticks) => {
    hour.watch(ticks);
    return megabytes() - empty;
  });
  console.log(`${watching.map((size) => size.toFixed(0)).join(" MB, and then ")} watching again`);
  if (Math.max(lookingBack, ...watching) > 160) process.exit(1);
} else {
  for (const reports of [0, 8]) {
    const hour = new Hour();
    const cells = hour.rainUntil(18000, reports);
    for (const shown of [0, 9249, 12168, 17100]) {
      const [floor, all] = waits(hour, shown);
      console.log(`${cells} cells, layer ${shown}: ${floor.toFixed(1)} s, and ${all.toFixed(1)} in all`);
      const start = performance.now();
      hour.startRerun(shown);
      const rerun = (performance.now() - start) / 1000;
      console.log(`  watching again starts in ${rerun.toFixed(1)} s`);
      if (Math.max(floor, rerun) > 10) process.exit(1);
    }
  }
}
