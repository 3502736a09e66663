.street {
  container-type: inline-size;
  overflow: hidden;
  border-radius: 16px;
  background: linear-gradient(light-dark(#cfe7ee, #16242f), light-dark(#fbf0d9, #33404a) 80%);
}

.houses {
  display: flex;
  align-items: end;
  padding-top: 1.25rem;
  border-bottom: 8px solid light-dark(#9dbf86, #3f5a3c);
}

.house {
  position: relative;
  display: grid;
  flex: 1;
  justify-items: center;
  gap: 0.3rem;
  min-width: 0;
}

.house svg { display: block; width: 100%; max-width: 9.5rem }

.nameplate {
  max-width: 96%;
  overflow: hidden;
  font-size: clamp(0.7rem, 2.6cqi, 0.9rem);
  font-weight: 600;
  text-overflow: ellipsis;
  white-space: nowrap;
}

.roof { fill: var(--seat) }
.wall { fill: color-mix(in oklab, var(--seat) 26%, light-dark(#fff, #2b2b2b)) }
.window { fill: #ffe9a3 }
.tree { fill: light-dark(#7fae77, #46694a) }
.trunk { fill: #8a6a4c }

.moved { --seat: #92979b }
.moved .window { fill: #50565c }
.moved .nameplate { color: var(--muted-foreground) }

.sign {
  position: absolute;
  bottom: 14%;
  padding: 0.1em 0.5em;
  border: 2px solid #fff;
  border-radius: 4px;
  background: #b3372c;
  color: #fff;
  font-size: clamp(0.55rem, 2cqi, 0.75rem);
  font-weight: 700;
  letter-spacing: 0.05em;
  text-transform: uppercase;
  rotate: -7deg;
}

.road {
  position: relative;
  height: clamp(2.75rem, 9cqi, 4rem);
  background:
    repeating-linear-gradient(90deg, #f3ecd7 0 26px, transparent 0 52px) 0 55% / 100% 3px no-repeat,
    light-dark(#59616a, #23282d);
}

.car {
  position: absolute;
  bottom: 22%;
  width: clamp(3.75rem, 15cqi, 7.25rem);
  translate: -50%;
}

.car svg { display: block }
.facing-left > svg { scale: -1 1 }
.body { fill: #f4bd3d }
.glass { fill: #e6f2f5 }
.lamp { fill: #fff7d6 }
.tire { fill: #1d2125 }

.bubble {
  position: absolute;
  bottom: 70%;
  left: 84%;
  display: flex;
  gap: 0.2em;
  padding: 0.4em;
  border-radius: 1em 1em 1em 0.15em;
  background: #fff;
  box-shadow: 0 2px 6px #0003;
  color: #b3372c;
  font-size: clamp(0.85rem, 3cqi, 1.35rem);
}

.facing-left .bubble { right: 84%; left: auto; border-radius: 1em 1em 0.15em }
.bubble:empty { display: none }

@media (prefers-reduced-motion: no-preference) {
  .car { transition: left 0.7s ease-in-out }
}
