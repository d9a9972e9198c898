.child { stroke: currentColor; stroke-width: 3.2; }
.face { stroke-width: 2.4; }
.solid { fill: currentColor; fill-opacity: 0.3; }
.shadow { stroke: rgb(255 255 255 / 0.25); stroke-width: 3; }
.rope { stroke: var(--yellow); stroke-width: 3.5; transform-origin: 0 22px; vector-effect: non-scaling-stroke; }
.arm { transform-origin: 7px 8px; }

/* A turn runs from one slap to the next, and takes three of tune.stet's ticks. */
.turning { --turn: 420ms; }
.turning .rope { animation: turn var(--turn) ease-in-out; }
.turning .arm { animation: crank var(--turn) ease-in-out; }
.turning .jumper { animation: jump var(--turn) ease-in-out; }
.jumper { animation: land 140ms ease-in; }
.cheering .jumper { animation: cheer 400ms ease-in-out 4; }

@keyframes turn { 50% { transform: scaleY(-1.15); } }
@keyframes crank { 50% { transform: rotate(-14deg); } }
@keyframes jump { 0%, 100% { transform: translateY(-22px); } 35%, 65% { transform: translateY(2px); } }
@keyframes land { 0% { transform: translateY(-22px); } }
@keyframes cheer { 50% { transform: translateY(-24px); } }

text { text-anchor: middle; }
.lyric { fill: rgb(255 255 255 / 0.35); font-size: 32px; font-weight: 700; letter-spacing: 1px; }
.done { fill: var(--chalk); }
.future { fill: var(--chalk); font-size: 66px; transform-origin: 0 -84px; animation: appear 0.6s cubic-bezier(0.3, 1.8, 0.5, 1); }

@keyframes appear { 0% { transform: scale(0) rotate(-40deg); } }

@media (forced-colors: active) {
  .lyric:not(.done) { fill: GrayText; }
}
