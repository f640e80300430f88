// Records what the page sends to the speakers. The tape runs on the audio thread, and begins at the
// first sound, so that two recordings line up.
const tapeSource = `registerProcessor("tape", class extends AudioWorkletProcessor {
  left = []; right = [];
  process([[left, right]]) {
    if (left && (this.left.length || left.some(sample => sample))) {
      this.left.push(...left);
      this.right.push(...right);
    }
    if (this.left.length < 3 * sampleRate) return true;
    this.port.postMessage({ rate: sampleRate, left: this.left, right: this.right });
    this.process = () => false;
    return false;
  }
})`;

window.recording = new Promise(finish => {
  const connect = AudioNode.prototype.connect;
  const addModule = AudioWorklet.prototype.addModule;

  AudioWorklet.prototype.addModule = async function (...module) {
    await addModule.call(this, URL.createObjectURL(new Blob([tapeSource], { type: "text/javascript" })));
    return addModule.apply(this, module);
  };

  AudioNode.prototype.connect = function (speakers) {
    const tape = new AudioWorkletNode(this.context, "tape");
    tape.port.onmessage = ({ data }) => finish({ ...data, pulse: document.querySelector(".pulse .left").id });
    connect.call(tape, speakers);
    connect.call(this, tape);
    return connect.call(this, speakers);
  };
});
