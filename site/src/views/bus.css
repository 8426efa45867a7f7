.bus { position: relative; container-type: inline-size }
.bus > svg { display: block; width: 100%; border-radius: 14px }

.light { fill: var(--lamp) }
.haze { fill: #8fc231; transition: opacity .8s }
.seat-back { fill: #6c4a86; stroke: var(--ink); stroke-width: 2.5 }
.frame { fill: none; stroke: var(--ink); stroke-width: 4 }
.wisp { fill: none; stroke: #5f8a16; stroke-width: 3; stroke-linecap: round; animation: waft 3s linear infinite }
.opening { fill: #191b45e6 }
.breeze { stroke: #a9e0f7; stroke-width: 3; stroke-linecap: round; stroke-dasharray: 26 14; animation: flow .7s linear infinite }

text { font-family: var(--font-sans); font-weight: 800; text-anchor: middle }
.stamp rect { fill: var(--paper); stroke: #b3261e; stroke-width: 3 }
.stamp text { fill: #b3261e; font-size: 17px }
.alarm polygon { fill: var(--annoyance); stroke: var(--ink); stroke-width: 2.5; stroke-linejoin: round }
.alarm text { fill: white; font-size: 26px }
.throb { animation: throb .7s ease-in-out infinite alternate }
.pop { animation: pop .5s cubic-bezier(.3, 1.8, .5, 1) }

/* A seat's button covers its window and the plate below, and is sized in hundredths of the picture. */
.seat {
  position: absolute;
  display: flex;
  align-items: end;
  justify-content: center;
  width: 17.8cqw;
  height: 21.2cqw;
  padding: 0;
  border-radius: 1cqw;
  background: none;
  cursor: pointer;
}
.seat::before { content: ""; position: absolute; inset: 0 0 5.4cqw; border-radius: 1cqw; transition: box-shadow .15s }
.seat:hover::before { box-shadow: 0 0 0 .5cqw #fff8 }
.seat[aria-pressed=true]::before { box-shadow: 0 0 0 .6cqw white, 0 0 2.4cqw .6cqw #fff9 }
.seat:focus-visible { outline: 3px solid white; outline-offset: 5px }

.plate {
  --balance-width: 8.6cqw;
  display: flex;
  align-items: center;
  justify-content: center;
  gap: .7cqw;
  width: 100%;
  height: 4.2cqw;
  border-radius: .8cqw;
  background: var(--ink);
  color: var(--paper);
  font-size: 1.7cqw;
  line-height: 1;
  white-space: nowrap;
}
.seat[aria-pressed=true] .plate { background: var(--paper); color: var(--ink) }

@container (width < 560px) {
  .seat { height: 23cqw }
  .seat::before { bottom: 7.2cqw }
  .plate { --balance-width: 13cqw; flex-direction: column; gap: .1cqw; height: 7.4cqw; font-size: 3cqw }
}

@keyframes waft { from { opacity: 0; transform: translateY(14px) } 40% { opacity: .9 } to { opacity: 0; transform: translateY(-14px) } }
@keyframes flow { to { stroke-dashoffset: -40 } }
@keyframes throb { to { transform: scale(1.16) rotate(6deg) } }
@keyframes pop { from { transform: scale(0) } }
