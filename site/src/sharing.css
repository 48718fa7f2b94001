/* One click or long press selects it all. The longest has some 150 floods. */
.address { max-height: 7rem; overflow-y: auto; font-size: 0.8rem; word-break: break-all; user-select: all; -webkit-user-select: all }
