.telegram {
  display: grid;
  gap: 12px;
  padding: 16px 20px;
  background: #efd98f;
  color: var(--ink);
  box-shadow: var(--shadow);
}

.telegram > * { margin: 0; }

header {
  display: flex;
  gap: 14px;
  align-items: center;
  padding-bottom: 10px;
  border-bottom: 4px double var(--ink);
}

header svg { flex: none; width: 56px; }

h3 {
  margin: 0;
  font-size: 28px;
  letter-spacing: 0.22em;
  line-height: 1.1;
  text-transform: uppercase;
}

p { margin: 0; }

.tape {
  font-family: var(--font-typed);
  font-size: 18px;
  font-weight: 700;
  line-height: 1.9;
  rotate: -0.6deg;
}

.tape span {
  padding: 3px 8px;
  background: #fffdf4;
  box-shadow: 0 1px 2px rgb(0 0 0 / 0.3);
  box-decoration-break: clone;
  -webkit-box-decoration-break: clone;
}

.plans { display: grid; grid-template-columns: 1fr 1fr; gap: 14px; font-size: 15px; }
h4 { margin: 0 0 2px; font-size: 13px; letter-spacing: 0.12em; text-transform: uppercase; }
.before .changed { color: #5d5640; text-decoration: line-through var(--red) 1.5px; }

.affected {
  display: flex;
  flex-wrap: wrap;
  gap: 6px 8px;
  align-items: center;
  padding: 8px 12px;
  border: 4px solid;
  border-image: var(--airmail) 4;
  background: var(--paper);
  color: var(--ink);
}

.affected p { display: grid; flex: 1 1 220px; font-size: 14px; }
.affected button { padding-inline: 10px; font-size: 15px; }
