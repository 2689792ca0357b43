// Goes on after a failure, so that one run lists them all.
export function expect(isSo, what) {
  if (isSo) return;
  console.log(`FAILED: ${what}`);
  process.exitCode = 1;
}
