#pastures { border-top: 1px solid var(--faint) }

.strip {
  --plot-height: 18px;

  .band-title { overflow: hidden; font-size: 12px; font-weight: 400; text-overflow: ellipsis; white-space: nowrap }
  .readout dd { font-size: 12px; font-weight: 400; line-height: 1.2 }
  rect { fill: var(--cover) }
}

.cover-ample { --cover: #6f9a55 }
.cover-spare { --cover: #adc27e }
.cover-at_reserve { --cover: #e6cf8f }
.cover-below { --cover: #cf7a45 }
.cover-bare { --cover: #6b3f28 }

.covers {
  display: flex;
  flex-wrap: wrap;
  gap: 0 10px;

  span::before { display: inline-block; width: 9px; height: 9px; margin-right: 4px; background: var(--cover); content: "" }
}
