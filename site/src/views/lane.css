.lane {
  --pavement: 14px;
  position: relative;
  height: 5.25rem;
  background:
    repeating-linear-gradient(90deg, #cfcabe 0 23px, #b5afa1 23px 24px) top / 100% 10px no-repeat,
    linear-gradient(#8f8b82 var(--pavement), #2f353e 0);
  color: white;
  font-size: 0.72rem;
  line-height: 1.15;
  text-align: center;
}

.bay {
  top: var(--pavement);
  bottom: 4px;
  overflow: hidden;
}

.cars {
  display: flex;
  height: 2.2rem;
  margin-bottom: 3px;
  justify-content: center;
  border: 2px dashed #ffffffd0;
  border-top: 0;
  border-inline: 1px solid #ffffffd0;
  background: color-mix(in srgb, currentColor 22%, transparent);
}

.car { flex: none; height: 100%; padding-block: 3px; }
.residents .cars { color: var(--residents); }
.shared .cars { color: var(--shared); }
.others .cars { color: var(--others); }
.resting { color: #b4bcc8; }
.resting .cars { border-color: #ffffff38; background: none; }

/* As on the road, one yellow line is for part of the week, and two are for all of it. */
.yellow-line .cars { border: 0; background: linear-gradient(transparent 4px, var(--yellow) 0 8px, transparent 0); }

.yellow-line.all-week .cars {
  background: repeating-linear-gradient(transparent 0 4px, var(--yellow) 0 8px) top / 100% 16px no-repeat;
}

.unknown {
  inset-block: 0;
  display: grid;
  overflow: hidden;
  place-items: center;
  background: var(--hatching), var(--card);
  color: var(--foreground);
  font-weight: 600;
}

span { display: block; max-width: 100%; overflow: hidden; text-overflow: ellipsis; }
