.postcard {
  border: 10px solid transparent;
  border-radius: 6px;
  background:
    linear-gradient(#fff8ea, #f8ecd2) padding-box,
    repeating-linear-gradient(135deg, #c5352b 0 18px, #fff8ea 0 32px, #2c58b8 0 50px, #fff8ea 0 64px) border-box;
  color: #33251f;
  rotate: -1.2deg;
}

.stamp {
  position: absolute;
  top: 16px;
  right: 18px;
  display: grid;
  place-items: center;
  width: 54px;
  height: 60px;
  border: 5px dotted #fff8ea;
  background: #b66041;
  color: #fff8ea;
  font-size: 22px;
  rotate: 6deg;
}

.rating { font-size: 40px; line-height: 1 }
h2 { font-size: 1.6rem }

dl { display: grid; grid-template-columns: repeat(3, 1fr); margin-top: 14px; padding: 12px 0; border-block: 1px dashed #b9a78b }
dl div { display: block }
dt { color: #6d5a48; font-size: 13px }
dd { margin: 0; font: 700 1.7rem var(--font-heading) }
