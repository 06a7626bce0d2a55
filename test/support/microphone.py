"""Records the samples that the built site sends to Chromium's speaker."""

AUDIBLE = 0.1

# Gives the page a real AudioContext whose output is also recorded. It's made ahead of time, so
# that the recorder is ready for the first note, and starts only if a browser's own would.
MICROPHONE = """
window.heard = { left: [], right: [] };
window.audio = new AudioContext();
window.isListening = (async () => {
  const recorder = `registerProcessor("recorder", class extends AudioWorkletProcessor {
    process([input]) { this.port.postMessage([currentFrame, ...input]); return true; }
  })`;
  await audio.suspend();
  await audio.audioWorklet.addModule(
    URL.createObjectURL(new Blob([recorder], { type: "text/javascript" })));
  const node = new AudioWorkletNode(
    audio, "recorder", { channelCount: 2, channelCountMode: "explicit" });
  node.port.onmessage = ({ data: [frame, left = new Float32Array(128), right = left] }) => {
    heard.firstFrame ??= frame;
    heard.left.push(...left);
    heard.right.push(...right);
  };
  node.connect(audio.destination);
  Object.defineProperty(audio, "destination", { value: node });
})();
window.AudioContext = function () {
  if (navigator.userActivation.hasBeenActive) {
    audio.resume();
  }
  return audio;
};
"""


def listen_to_rack(tab, number):
    """Opens this rack, where `heard` has the recording and `audio` is the page's AudioContext."""
    tab.call("Page.setBypassCSP", enabled=True)  # The recorder is loaded from a blob.
    tab.run_in_each_page(MICROPHONE)
    tab.visit(f"/?rack={number}")
    tab.run("isListening")


def peak(samples):
    return max(map(abs, samples))
