.docket {
  grid-area: docket;
  display: flex;
  flex-direction: column;
  gap: 8px;
  min-height: 0;
  padding: 12px;
  border-radius: 3px;
  outline: none;
  background: var(--paper);
  box-shadow: var(--shadow);
}

header { display: flex; gap: 10px; align-items: center; }
header svg { flex: none; width: 46px; }
h3 { margin: 0; font-size: 18px; line-height: 1.15; }
p { margin: 0; }
header p, .idle p { color: var(--faded); font-size: 14px; font-style: italic; }

.wired {
  padding: 4px 8px;
  background: #efd98f;
  font-family: var(--font-typed);
  font-size: 12px;
  line-height: 1.3;
}

.idle { display: grid; gap: 10px; margin: auto; padding: 16px; text-align: center; }
.idle p { font-size: 17px; }
.outlook { margin-top: auto; padding-top: 8px; border-top: 3px double #cfc4a5; font-size: 16px; }
.orders { display: grid; grid-template-columns: auto auto; gap: 6px; }
.orders button { padding-inline: 6px; font-size: 15px; }
.put-off { grid-column: 1 / -1; }

@media (max-width: 760px) {
  /* The margin keeps the focus clear of the buttons that stick to the foot of the window. */
  .orders button { height: 44px; scroll-margin-bottom: 72px; }
}
