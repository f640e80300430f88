// Records what the page sends to the speakers. The tape runs on the audio thread, and begins at the
// first sound, so that two recordings line up.
const tapeSource = `registerProcessor("tape", class extends AudioWorkletProcessor {
  left = []; right = [];
  constructor() {
    super();
    this.port.onmessage = ({ data: [from, to], ports: [reply] }) => {
      const cut = ear => ear.slice(from * sampleRate, to * sampleRate);
      const seconds = this.left.length / sampleRate;
      reply.postMessage({ rate: sampleRate, seconds, left: cut(this.left), right: cut(this.right) });
    };
  }
  process([[left, right]]) {
    if (left && (this.left.length || left.some(sample => sample))) {
      this.left.push(...left);
      this.right.push(...right);
    }
    return true;
  }
})`;

const tapeNode = new Promise(found => {
  const connect = AudioNode.prototype.connect;
  const addModule = AudioWorklet.prototype.addModule;

  AudioWorklet.prototype.addModule = async function (...module) {
    await addModule.call(this, URL.createObjectURL(new Blob([tapeSource], { type: "text/javascript" })));
    return addModule.apply(this, module);
  };

  AudioNode.prototype.connect = function (speakers) {
    // Like a pair of headphones, the tape has two channels, however many it's sent.
    const node = new AudioWorkletNode(this.context, "tape", { channelCount: 2, channelCountMode: "explicit" });
    connect.call(node, speakers);
    connect.call(this, node);
    found(node);
    return connect.call(this, speakers);
  };
});

// The tape between these times, in seconds. A negative one counts back from its end.
async function tape(from = 0, to = Infinity) {
  const { port1, port2 } = new MessageChannel();
  (await tapeNode).port.postMessage([from, to], [port2]);
  return new Promise(finish => port1.onmessage = ({ data }) => finish(data));
}

async function secondsTaped() {
  return (await tape(0, 0)).seconds;
}
