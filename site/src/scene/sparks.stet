// Single molecules that the CPU moves, each a bright dot with a halo.
import gpu
import graphics { RenderPass }
import shading { Quad, Rgb, Vec2, smoothstep }
import ../rules/gas { Gas }
import ./paint { Stage, carbon_dioxide_color, oxygen_glow }

pub data Spark { at: Vec2, radius: F32, color: Rgb, opacity: F32 }

pub fn Spark.new(at: Vec2, radius: F32, kind: Gas, opacity: F32) -> Spark {
  color = if kind == :oxygen { oxygen_glow } else { carbon_dioxide_color * 1.3 }
  Spark { at, radius, color, opacity }
}

pub fn draw(edit pass: RenderPass, stage: Stage, shown: [Spark]) {
  pass.draw_quads(
    gpu.Buffer.of(shown),
    :alpha,
    spark => Quad.square(spark.at, spark.radius * 3),
    (pixel, spark) => {
      outside = (pixel.position_2d() - spark.at).length() - spark.radius
      halo = smoothstep(spark.radius * 2, -spark.radius, outside).powi(2) * 0.25
      spark.color.with_alpha(max(stage.cover(outside), halo) * spark.opacity)
    },
  )
}
